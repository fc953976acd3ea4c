.evidence {
  display: flex;
  flex-wrap: wrap;
  gap: 0.75rem 3rem;
  align-items: center;
}

svg { max-width: 100% }
line { stroke: var(--bad); stroke-width: 1.25; opacity: 0.4 }
line.matched { stroke-width: 2.5; opacity: 1 }

text {
  fill: var(--paper);
  font: 600 12px var(--mono);
  text-anchor: middle;
  dominant-baseline: central;
}

.equation rect { fill: var(--bad) }
.unknown rect { fill: var(--foreground) }
.left-out rect { fill: var(--paper); stroke: var(--bad); stroke-width: 1.5; stroke-dasharray: 4 2 }
.left-out text { fill: var(--bad) }
