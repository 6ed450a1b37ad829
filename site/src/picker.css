.picker {
  --token-size: 56px;
  display: grid;
  grid-template-columns: 18rem minmax(0, 1fr);
  gap: 12px;
}

.palette fieldset { grid-column: 1 / -1 }
.palette .drop { font-size: calc(var(--token-size) * 0.21) }

fieldset {
  display: block;
  min-width: 0;
  margin: 0;
  padding: 12px 12px 10px;
  border: 1px solid transparent;
  border-radius: 16px;
  background: var(--panel);
  outline: none;
  transition: border-color 0.2s;
}

legend {
  float: left;
  width: 100%;
  margin: 0 0 8px;
  padding: 0 4px;
  color: var(--muted-foreground);
  font-size: 0.95rem;
  font-weight: 500;
}

legend b {
  display: inline-block;
  width: 1.5em;
  margin-right: 0.5em;
  border-radius: 50%;
  background: #fff2;
  line-height: 1.5em;
  text-align: center;
}

.next { border-color: color-mix(in srgb, var(--gold) 45%, transparent) }
.next legend { color: var(--foreground) }
.next legend b { background: var(--gold); color: var(--background) }

.choice {
  position: relative;
  float: left;
  width: auto;
  margin: 4px;
  padding: 0;
  border-radius: 22%;
  background: none;
  transition: translate 0.15s, opacity 0.2s;
}

.choice:disabled { opacity: 0.3 }
.choice[aria-pressed="true"] { box-shadow: 0 0 0 2px var(--background), 0 0 0 4px #fff }

.suggested {
  box-shadow: 0 0 0 2px var(--background), 0 0 0 4px var(--gold), 0 0 18px 6px #f3c87788;
}

@media (hover: hover) {
  .choice:enabled:hover { translate: 0 -3px }
}

.drop {
  display: flex;
  flex-direction: column;
  align-items: center;
  justify-content: center;
  width: var(--token-size);
  height: var(--token-size);
  border: 1.5px dashed var(--clash);
  border-radius: 22%;
  color: #ffc4cb;
  font-size: 0.72rem;
  font-weight: 700;
}

.drop :global(svg) { width: 22px; height: 22px }

@media (width < 900px) {
  .picker { --token-size: 48px; grid-template-columns: 16rem minmax(0, 1fr) }
}

@media (width < 640px) {
  .picker { --token-size: 45px; grid-template-columns: minmax(0, 1fr); gap: 8px }
  fieldset { padding: 8px 6px 6px }
  legend { margin-bottom: 4px }
  .choice { margin: 2.5px }
}
