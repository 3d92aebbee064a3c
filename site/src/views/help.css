.help { width: min(40rem, 100vw - 2rem); max-width: none }
h2 { outline: none }

ul { display: grid; gap: 0.6rem; margin: 0; padding: 0; list-style: none }
li { display: grid; grid-template-columns: auto 1fr auto; gap: 0.7rem; align-items: center }
li :global(svg) { color: var(--primary-text) }
code { display: block; padding: 0; background: none; font: 0.78rem/1.6 var(--font-code); white-space: pre-wrap }

.renaming, .searching, .marks { margin-block: 1rem 0 }

.keys {
  display: grid;
  grid-template-columns: repeat(auto-fit, minmax(16rem, 1fr));
  column-gap: 2rem;
  margin-top: 1rem;
  border-top: 1px solid var(--border);
}
