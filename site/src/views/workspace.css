main { min-height: 0 }

.side {
  display: flex;
  flex-direction: column;
  height: 100%;
  background: var(--sidebar);
}

.details { gap: 1.1rem; padding: 0.6rem 0.9rem 1rem; overflow-y: auto; outline: none }
