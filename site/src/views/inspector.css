header { display: flex; gap: 0.5rem; align-items: start; justify-content: space-between }

h2 {
  max-height: 7.5em;
  padding-top: 0.25rem;
  overflow-y: auto;
  color: var(--ember-text);
  font: 600 0.95rem/1.4 var(--font-code);
  overflow-wrap: anywhere;
}

.costs { display: grid; grid-template-columns: 1fr 1fr; gap: 0.5rem; margin: -0.5rem 0 0 }
dt, dd { margin: 0; font-size: 0.8rem }
.large { font-size: 1.6rem; font-weight: 600; letter-spacing: -0.02em; line-height: 1.2 }

.comparison { margin: -0.4rem 0 0; font-size: 0.85rem }

.places { display: flex; align-items: center; min-height: 1.9rem; margin-block: -0.5rem; font-size: 0.85rem }
.places > span { flex: 1 }

.actions {
  display: grid;
  flex: none;
  overflow: hidden;
  border: 1px solid var(--border);
  border-radius: var(--radius);
  background: var(--card);
}

.action {
  display: grid;
  grid-template-columns: auto 1fr auto;
  gap: 0 0.6rem;
  align-items: center;
  padding: 0.35rem 0.6rem;
  border-radius: 0;
  outline-offset: -2px;
  line-height: 1.3;
  text-align: start;
}

.action + .action { border-top: 1px solid var(--border) }
.action:hover { background: var(--selected) }
.action :global(svg) { grid-row: span 2; color: var(--primary-text) }
.action b { font-size: 0.85rem; font-weight: 600; overflow-wrap: anywhere }
.action code { padding: 0; background: none; font: 0.78rem var(--font-code) }
.action small { grid-column: span 2; color: var(--muted-foreground); font-size: 0.75rem }

.shares { font-size: 0.8rem }
h3 { margin: 0 0 0.3rem; font-size: 0.85rem }
ul { margin: 0; padding: 0; list-style: none }

li {
  display: grid;
  grid-template-columns: minmax(0, 1fr) 4.2rem;
  gap: 0.5rem;
  align-items: center;
  min-height: 1.5rem;
}

li button { display: flex; justify-content: start; min-width: 0 }
li button:hover { text-decoration: underline }

.captured { padding-block: 0.25rem; line-height: 1.3; white-space: normal; overflow-wrap: anywhere }
