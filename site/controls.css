/* The rows of buttons that look the same in a game and in the maker. */
.toolbar {
  display: flex;
  flex-wrap: wrap;
  align-items: center;
  gap: 4px;
}

.picker {
  --token-size: 56px;
  display: grid;
  grid-template-columns: 18rem minmax(0, 1fr);
  gap: 12px;
}

.picker fieldset {
  display: block;
  min-width: 0;
  margin: 0;
  padding: 12px 12px 10px;
  border: 1px solid transparent;
  border-radius: 16px;
  background: var(--panel);
  outline: none;
  transition: border-color 0.2s;
}

.picker legend {
  float: left;
  width: 100%;
  margin: 0 0 8px;
  padding: 0 4px;
  color: var(--muted-foreground);
  font-size: 0.95rem;
  font-weight: 500;
}

.picker .next { border-color: color-mix(in srgb, var(--gold) 45%, transparent) }
.picker .next legend { color: var(--foreground) }

.choice {
  position: relative;
  float: left;
  width: auto;
  margin: 4px;
  padding: 0;
  border-radius: 22%;
  background: none;
  transition: translate 0.15s, opacity 0.2s;
}

.choice:disabled { opacity: 0.3 }

@media (hover: hover) {
  .choice:enabled:hover { translate: 0 -3px }
}

.drop {
  display: flex;
  flex-direction: column;
  align-items: center;
  justify-content: center;
  width: var(--token-size);
  height: var(--token-size);
  border: 1.5px dashed var(--clash);
  border-radius: 22%;
  color: #ffc4cb;
  font-size: 0.72rem;
  font-weight: 700;
}

.drop svg { width: 22px; height: 22px }

@media (width < 900px) {
  .picker { --token-size: 48px; grid-template-columns: 16rem minmax(0, 1fr) }
}

@media (width < 640px) {
  .picker { --token-size: 45px; grid-template-columns: minmax(0, 1fr); gap: 8px }
  .picker fieldset { padding: 8px 6px 6px }
  .picker legend { margin-bottom: 4px }
  .choice { margin: 2.5px }
}
