main { min-height: 0 }

.side {
  display: flex;
  flex-direction: column;
  height: 100%;
  background: var(--sidebar);
}

.details { gap: 1.1rem; padding: 0.6rem 0.9rem 1rem; overflow-y: auto; outline: none }

.stacked {
  display: grid;
  grid-auto-rows: max-content;
  grid-template-columns: repeat(auto-fit, minmax(min(21rem, 100%), 1fr));
  overflow-y: auto;
}

.stacked .middle { grid-column: 1 / -1; height: max(30rem, 68dvh) }
.stacked .side { height: auto; border-top: 1px solid var(--border) }
