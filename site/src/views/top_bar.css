.top-bar {
  display: flex;
  flex-wrap: wrap;
  gap: 0.5rem 1rem;
  align-items: center;
  padding: 0.5rem 1rem;
  border-bottom: 1px solid var(--border);
  background: var(--sidebar);
}

h1 {
  display: flex;
  gap: 0.45rem;
  align-items: center;
  margin: 0 0.5rem 0 0;
  font-size: 1.15rem;
  letter-spacing: -0.02em;
}

h1 :global(svg) { width: 1.5rem; height: 1.5rem; color: var(--primary-text) }

.choice { flex-wrap: nowrap; min-width: 0; --gap: 0.4rem }
select { width: auto; min-width: 0; max-width: 17rem; text-overflow: ellipsis }

.baseline {
  display: flex;
  gap: 0.5rem;
  align-items: center;
  min-width: 0;
  color: var(--muted-foreground);
  font-weight: normal;
  white-space: nowrap;
}

.choices { display: flex; gap: 0.4rem 1rem; min-width: 0 }

@media (width < 1000px) {
  .top-bar { padding-inline: 0.75rem }
  .choices { order: 1; width: 100%; column-gap: 0.5rem }
  .choice { flex: 1 }
  .baseline { flex: 1; font-size: 0.8rem }
}
