.numbers { font-family: var(--mono); white-space: normal }
.zero { white-space: normal }
.zero small { color: var(--muted-foreground); white-space: nowrap }
.zero button { color: var(--primary-text); font-family: var(--mono); white-space: nowrap }
