.log {
  --strike-size: 32px;
  display: grid;
  grid-template-columns: repeat(auto-fill, minmax(min(18rem, 100%), 1fr));
  align-items: start;
  gap: 4px 8px;
  margin: 0;
  padding: 0;
  color: var(--muted-foreground);
  font-size: 0.85rem;
  list-style-position: inside;
  outline: none;
}

/* Each lesson has a strip of its own, so that it's plain which one a button belongs to. */
.log li {
  position: relative;
  margin: 0;
  padding: calc(var(--strike-size) / 2 - 0.5lh) var(--strike-size);
  padding-left: 10px;
  border-radius: var(--radius);
  background: var(--panel);
}

.log li::marker { color: var(--gold) }
.log p { margin: 2px 0 0; color: #ffb0bb }

.log button {
  position: absolute;
  inset: 0 0 auto auto;
  width: var(--strike-size);
  height: var(--strike-size);
  min-height: 0;
  color: inherit;
}

@media (hover: hover) {
  .log button:hover { background: #fff2; color: var(--foreground) }
}

@media (pointer: coarse) {
  .log { --strike-size: 40px }
}
