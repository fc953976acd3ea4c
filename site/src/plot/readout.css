.across, .down { position: absolute; background: var(--foreground); opacity: 0.45 }
.across { width: 100%; height: 1px }
.down { width: 1px; height: 100% }

.readout {
  --across: 12px;
  --down: 12px;

  position: absolute;
  display: grid;
  width: max-content;
  max-width: calc(50% - 12px);
  padding: 0.45rem 0.7rem;
  border-radius: var(--radius);
  background: var(--foreground);
  color: var(--paper);
  font-size: 0.85rem;
  line-height: 1.35;
  overflow-wrap: anywhere;
  translate: var(--across) var(--down);
}

.leftward { --across: calc(-100% - 12px) }
.upward { --down: calc(-100% - 12px) }
.value { font-family: var(--mono) }
small { color: inherit; opacity: 0.8 }
