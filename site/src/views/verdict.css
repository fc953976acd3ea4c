.verdict {
  --tone: var(--bad);

  display: grid;
  gap: 0.75rem;
  border-color: color-mix(in srgb, var(--tone) 35%, var(--paper));
  background: color-mix(in srgb, var(--tone) 5%, var(--paper));
}

.verdict.solvable { --tone: var(--good) }

.verdict h2 {
  display: flex;
  gap: 0.5rem;
  align-items: center;
  margin-bottom: 0.2rem;
  color: var(--tone);
  font-size: 1.25rem;
}

.causes { font-weight: 600 }

.notice { display: grid; grid-template-columns: auto 1fr; gap: 0.5rem; font-size: 0.875rem }
.notice :global(svg) { margin-top: 0.15em }
.notice:not(.warning) { color: var(--muted-foreground) }
