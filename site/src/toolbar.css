.toolbar {
  display: flex;
  flex-wrap: wrap;
  align-items: center;
  gap: 4px;
}

.listen { min-width: 6.5rem }
.tally { margin: 0 4px 0 auto; color: var(--muted-foreground) }
.teach { margin-left: auto }
.tally b { color: var(--foreground) }

.log {
  display: flex;
  flex-wrap: wrap;
  gap: 4px 20px;
  margin: 0;
  padding: 0 4px;
  color: var(--muted-foreground);
  font-size: 0.85rem;
  list-style-position: inside;
}

.log li { margin: 0 }
.log li::marker { color: var(--gold) }

@media (width < 640px) {
  .tool { flex: 1 }
  .tally { width: 100%; margin-top: 4px; text-align: center }
}
