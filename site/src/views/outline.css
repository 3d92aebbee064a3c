.outline {
  display: flex;
  flex-direction: column;
  height: 100%;
  min-height: 0;
  font-size: 0.8rem;
}

.outline-head {
  display: flex;
  gap: 0.6rem;
  padding-block: 0.35rem;
  border-bottom: 1px solid var(--border);
  color: var(--muted-foreground);
}

.outline-rows {
  flex: 1;
  min-height: 0;
  overflow: auto;
  font-size: inherit;
}

/* The figures come first and stay put, so that a deep branch can scroll sideways under them. */
.outline-row {
  --row-background: var(--background);
  width: max-content;
  min-width: 100%;
  border-radius: 0;
  background: var(--row-background);
}

.outline-row:hover { --row-background: var(--secondary) }
.outline-row[aria-selected="true"] { --row-background: var(--selected) }
.outline-row :global(.tree-text) { display: contents }
.outline-row :global(.function-name) { max-width: 44rem }

.level { margin-inline-end: 0.4rem; color: var(--muted-foreground); font-variant-numeric: tabular-nums }

.figures {
  --count-width: max(3.2rem, var(--digits) * 1ch + 0.6rem);
  position: sticky;
  left: 0;
  z-index: 1;
  display: grid;
  flex: none;
  grid-auto-columns: var(--count-width);
  grid-auto-flow: column;
  grid-template-columns: 4.2rem;
  order: -1;
  align-items: center;
  align-self: stretch;
  padding-inline: 0.6rem;
}

.outline-row .figures { background: var(--row-background) }

@media (width < 500px) {
  .figures { --count-width: max(2.4rem, var(--digits) * 1ch); grid-template-columns: 3.4rem; padding-inline: 0.2rem }
}
