.ovation {
  display: flex;
  flex-wrap: wrap;
  align-items: center;
  justify-content: center;
  gap: 12px 24px;
  min-height: 120px;
  padding: 16px 24px;
  border: 1px solid color-mix(in srgb, var(--gold) 55%, transparent);
  border-radius: 16px;
  outline: none;
  background: radial-gradient(circle at 10% 0, #f3c87726, transparent 55%), var(--panel);
  animation: appear 0.6s ease-out;
}

.prize { display: flex; font-size: 2.4rem }
.verdict { flex: 1 1 16rem }
h2 { margin: 0; font: 500 1.7rem var(--font-heading) }
p { margin: 2px 0 0; color: var(--muted-foreground) }
.offer { --panel: var(--background); flex-basis: 100% }
.onward { display: flex; gap: 8px }

@keyframes appear {
  from { opacity: 0 }
}

@media (width < 640px) {
  .ovation { min-height: 202px; text-align: center }
}
