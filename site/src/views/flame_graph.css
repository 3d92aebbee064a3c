.flame { display: flex; flex-direction: column; height: 100%; margin: 0 }

.scroller {
  flex: 1;
  min-height: 0;
  margin: 0.6rem 0.6rem 0;
  overflow: hidden auto;
  contain: size;

  /* A click can make the graph taller, and a bar that came then would take a second click. */
  scrollbar-gutter: stable;
}

.graph { min-height: 100%; user-select: none }
.on-box { cursor: pointer }

/* Only what's in view is painted, so the graph may be taller than a canvas can be. */
.picture { position: sticky; top: 0; display: block }

figcaption {
  display: flex;
  flex: none;
  align-items: center;
  height: 2.1rem;
  margin: 0;
  padding-inline: 0.75rem;
  color: var(--foreground);
  font-size: 0.8rem;
  white-space: nowrap;
}

.caption { display: flex; flex: 1; gap: 0.6rem; align-items: center; min-width: 0; margin: 0 }
figcaption button { flex: none }
.hint { flex: 1 1 0; overflow: hidden; text-overflow: ellipsis; white-space: nowrap }
.undrawn { overflow: hidden; text-overflow: ellipsis }
.swatch { flex: none; width: 0.65rem; height: 0.65rem; margin-inline-end: -0.25rem; border-radius: 2px; background: var(--ember) }
