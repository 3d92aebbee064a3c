main { min-height: 0 }

.side {
  display: flex;
  flex-direction: column;
  height: 100%;
  background: var(--sidebar);
}
