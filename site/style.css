@import "stet/look";

@palette { color: #1f7a55; gray: neutral }

:root {
  --radius: 6px;
  --font-code: ui-monospace, "SF Mono", "Cascadia Mono", Menlo, Consolas, "DejaVu Sans Mono", monospace;

  --glide: 750ms ease-in-out;

  /* Only the selected function is ever this color, wherever it's drawn. */
  --ember: light-dark(#d9400b, #ff7a3d);
  --ember-text: light-dark(#b93205, #ff9d6e);
  --on-ember: light-dark(#fff, #1d0b02);
}

@media (prefers-reduced-motion) {
  :root { --glide: 0s }
}

h2:where(main *) { margin: 0; font-size: 0.9rem }

.step-menu { max-width: min(28rem, 92vw) }
.step-offers { width: min(28rem, 92vw) }
.step-offers [role="option"] { display: flex; gap: 0.45rem; align-items: center }

.figure {
  font-variant-numeric: tabular-nums;
  text-align: end;
  white-space: nowrap;
}

.function-name {
  overflow: hidden;
  font-family: var(--font-code);
  font-size: 0.8rem;
  text-overflow: ellipsis;
  white-space: nowrap;
}

.function-name .library { color: var(--muted-foreground) }
.function-name.lit, .function-name.lit .library { color: var(--ember-text) }

/* A figure with a bar behind it, whose length is --share. */
.share {
  --bar: color-mix(in oklab, var(--primary) 26%, transparent);
  padding-inline: 0.4rem;
  border-radius: 3px;
  background: linear-gradient(to left, var(--bar) var(--share, 0%), transparent 0);
}
