.ledger {
  display: grid;
  flex: none;
  grid-template-columns: minmax(0, 1fr);
  gap: 0.55rem;
  max-height: 45%;
  padding: 0.75rem;
  overflow-y: auto;
  border-top: 1px solid var(--border);
  font-size: 0.82rem;
}

header { display: flex; align-items: center; justify-content: space-between; margin-block: -0.3rem }

.meter {
  height: 0.6rem;
  overflow: hidden;
  border-radius: 3px;
  background: repeating-linear-gradient(-45deg, var(--input) 0 1px, var(--secondary) 1px 5px);
}

.meter div { height: 100%; background: var(--primary); transition: width var(--glide) }

dl { display: grid; grid-template-columns: minmax(0, 1fr); gap: 0.25rem; margin: 0 }
dl > div { display: flex; gap: 0.75rem; justify-content: space-between }
dt, dd { margin: 0; color: inherit; font: inherit; font-variant-numeric: tabular-nums }
dt { overflow: hidden; text-overflow: ellipsis; white-space: nowrap }

dl > .kept { color: var(--primary-text); font-weight: 600 }
dl > .reason { padding-inline-start: 0.8rem; color: var(--muted-foreground); font-size: 0.76rem }
dl > .sum { padding-top: 0.3rem; border-top: 1px solid var(--border) }
