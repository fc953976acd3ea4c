.kinds { --gap: 0.4rem }
.kinds button { border-radius: 999px }
.kinds [aria-pressed="true"] { box-shadow: inset 0 0 0 1.5px var(--primary) }
b { color: var(--doubtful); font-weight: 600 }
b.error { color: var(--bad) }
.finding { white-space: normal; overflow-wrap: anywhere }
