.figures {
  display: grid;
  grid-template-columns: repeat(4, auto);
  gap: 0.5rem 1rem;

  @media (width < 34rem) { grid-template-columns: 1fr 1fr }
}

.figures dt { color: var(--muted-foreground); font-size: 0.8rem }
.figures dd { font-size: 1.4rem; font-weight: 600; font-variant-numeric: tabular-nums }
.figures small { color: var(--muted-foreground); font-size: 0.85rem; font-weight: 400 }
