.part { white-space: normal }
b { color: var(--bad); font-weight: 600 }
.numbers { font-family: var(--mono) }
.zeros { color: var(--muted-foreground) }

/* It's positioned, so that it's above the link that covers its row. */
.zeros button {
  position: relative;
  color: var(--primary-text);
  font-family: var(--mono);
  white-space: nowrap;
}
