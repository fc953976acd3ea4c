.members { display: grid; grid-template-columns: auto 1fr; gap: 0.4rem 1rem; align-items: baseline }
dt { color: var(--muted-foreground); white-space: nowrap }

dd {
  max-height: 5.8em;
  padding: 0.2rem 0.6rem;
  overflow-y: auto;
  border: 1px solid var(--border);
  border-radius: 6px;
  background: var(--paper);
  font-family: var(--mono);
}
