.steps {
  display: flex;
  flex: 1;
  flex-direction: column;
  gap: 0.6rem;
  min-height: 0;
  padding: 0.6rem 0.75rem;
  overflow-y: auto;
  outline: none;
}

header { display: flex; align-items: center }
h2 { margin-inline-end: auto }
p { margin: 0.25rem; font-size: 0.85rem; line-height: 1.55 }

.motto { margin-block: 0.75rem 0; font-size: 1.15rem; font-weight: 600; letter-spacing: -0.01em; line-height: 1.3 }

.taken { display: grid; grid-template-columns: minmax(0, 1fr); gap: 0.35rem }

.step {
  display: flex;
  flex: 1;
  gap: 0.3rem;
  align-items: center;
  min-width: 0;
}

.words { display: grid; flex: 1; min-width: 0; line-height: 1.35 }
.title { font-size: 0.85rem; overflow-wrap: anywhere }
.title code { padding: 0; background: none; font: 0.78rem var(--font-code) }
.effect { color: var(--muted-foreground); font-size: 0.75rem }
.off .title { color: var(--muted-foreground); text-decoration: line-through }

.merge { display: grid; max-width: min(22rem, 60vw) }
.match-count { color: var(--muted-foreground); font-size: 0.75rem }
