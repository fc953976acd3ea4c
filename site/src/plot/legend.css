.legend {
  display: flex;
  flex-wrap: wrap;
  gap: 0.15rem 0.9rem;
  margin: 0;
  padding: 0;
  color: var(--muted-foreground);
  font-size: 0.78rem;
}

li { display: flex; gap: 0.4rem; align-items: center; margin: 0 }
i { width: 9px; height: 9px; border-radius: 50%; background: var(--primary-text) }
.matched { border-radius: 0 }
.mirrored { opacity: 0.4 }
.crowded { background: var(--bad) }
.zero { border: 1.5px solid var(--doubtful); background: none }
.flagged { margin-inline: 2px; outline: 2px solid var(--doubtful); outline-offset: 2px; scale: 0.75 }
