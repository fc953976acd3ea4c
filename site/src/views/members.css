.members { display: grid; grid-template-columns: auto 1fr; gap: 0.3rem 1rem; align-items: baseline }
dt { color: var(--muted-foreground); white-space: nowrap }
dd { max-height: 6.2em; overflow-y: auto; font-family: var(--mono); font-weight: 600 }
