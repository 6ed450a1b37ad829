.listen { min-width: 6.5rem }
.tally { margin: 0 4px 0 auto; color: var(--muted-foreground) }
.tally b { color: var(--foreground) }

@media (width < 640px) {
  .tool { flex: 1 }
  .tally { width: 100%; margin-top: 4px; text-align: center }
}
