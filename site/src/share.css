.share { display: flex; flex-wrap: wrap; align-items: center; justify-content: end; gap: 8px }
p { margin: 0 }

.address {
  flex: 1 1 20rem;
  padding: 8px 12px;
  border-radius: var(--radius);
  background: var(--panel);
  font: 0.85rem/1.5 ui-monospace, monospace;
  overflow-wrap: anywhere;
  user-select: all;
}

.copied { color: var(--gold); font-size: 0.85rem }
