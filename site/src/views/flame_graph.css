.flame { display: flex; flex-direction: column; height: 100%; margin: 0 }

.scroller {
  flex: 1;
  min-height: 0;
  margin: 0.6rem 0.6rem 0;
  overflow: hidden auto;
  container-type: size;
}

/* Rows shrink to fit the pane, until their words would be too small to read. */
.graph {
  --row: clamp(14px, round(down, 100cqh / var(--levels), 1px), 26px);
  position: relative;
  height: calc(var(--levels) * var(--row));
  user-select: none;
}

.box {
  position: absolute;
  top: calc(var(--depth) * var(--row));
  height: calc(var(--row) - 1px);
  contain: strict;
  border-radius: 2px;
  background: light-dark(oklch(0.88 0.055 var(--hue)), oklch(0.41 0.055 var(--hue)));
  box-shadow: inset -1px 0 var(--background);
  color: light-dark(oklch(0.27 0.05 var(--hue)), oklch(0.95 0.02 var(--hue)));
  font-size: clamp(10.5px, var(--row) * 0.58, 12.5px);
  line-height: calc(var(--row) - 1px);
  cursor: pointer;
  transition: left var(--glide), width var(--glide), top var(--glide), opacity var(--glide);

  @starting-style { opacity: 0 }
}

.box span {
  display: block;
  padding-inline: 4px 2px;
  overflow: hidden;
  text-overflow: ellipsis;
  white-space: nowrap;
}

.box:hover { filter: brightness(0.9) saturate(1.5) }

.box.lit {
  z-index: 2;
  min-width: 2px;
  background: var(--ember);
  box-shadow: inset -0.5px 0 var(--background);
  color: var(--on-ember);
  font-weight: 600;
}

.box.picked { z-index: 3; outline: 2px solid var(--foreground); outline-offset: -1px }

figcaption {
  display: flex;
  flex: none;
  gap: 0.6rem;
  align-items: center;
  height: 2.1rem;
  margin: 0;
  padding-inline: 0.75rem;
  color: var(--foreground);
  font-size: 0.8rem;
  white-space: nowrap;
}

figcaption button { flex: none }
.hint { flex-shrink: 99; overflow: hidden; text-overflow: ellipsis }
.swatch { flex: none; width: 0.65rem; height: 0.65rem; margin-inline-end: -0.25rem; border-radius: 2px; background: var(--ember) }
