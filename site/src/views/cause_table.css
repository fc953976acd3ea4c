.numbers { font-family: var(--mono); white-space: normal }
.zero { white-space: normal }
.zero small { color: var(--muted-foreground); white-space: nowrap }

/* It's positioned, so that it's above the link that covers its row. */
.zero button { position: relative; color: var(--primary-text); font-family: var(--mono); white-space: nowrap }
