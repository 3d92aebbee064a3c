h2 { margin-block: 0.35rem -0.4rem }
p { margin: 0; font-size: 0.8rem; line-height: 1.45 }

ul {
  display: grid;
  grid-template-columns: minmax(0, 1fr);
  gap: 0.45rem;
  margin: 0;
  padding: 0;
  list-style: none;
}

.lead {
  display: flex;
  gap: 0.6rem;
  align-items: center;
  padding: 0.55rem 0.7rem;
  border: 1px solid var(--border);
  border-radius: var(--radius);
  background: var(--card);
  font-size: 0.85rem;
}

.lead > div { flex: 1; min-width: 0 }
.lead > button { flex: none }
.lead p { color: var(--muted-foreground) }

.code {
  display: block;
  max-width: 100%;
  overflow: hidden;
  font: 600 0.82rem/1.5 var(--font-code);
  text-overflow: ellipsis;
  white-space: nowrap;
}

button.code:hover { text-decoration: underline }

.scattered {
  flex-direction: column;
  align-items: stretch;
  padding: 0.75rem;
  border-color: color-mix(in oklab, var(--ember) 45%, var(--card));
  background: color-mix(in oklab, var(--ember) 7%, var(--card));
}

.scattered .code { color: var(--ember-text); font-size: 0.95rem }
.scattered p { margin-top: 0.2rem; color: var(--foreground); font-size: 0.88rem }
.scattered > button { border-color: transparent; background: var(--ember); color: var(--on-ember) }
.scattered > button:hover { filter: brightness(1.08) }
