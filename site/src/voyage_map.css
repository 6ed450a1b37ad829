.total { margin: 0; color: var(--gold) }
h3 { margin: 14px 0 6px; font: italic 1.05rem var(--font-heading) }

.stops {
  display: grid;
  grid-template-columns: repeat(auto-fill, minmax(8.4rem, 1fr));
  gap: 8px;
  margin: 0;
}

.open-sea {
  --sky-high: #14456b;
  --sky-middle: #1f7387;
  grid-template-columns: repeat(auto-fit, minmax(8.4rem, 1fr));
}

.stop {
  position: relative;
  display: grid;
  grid-template-columns: 1fr auto;
  align-items: center;
  gap: 2px;
  padding: 8px 10px;
  border-radius: 10px;
  background: linear-gradient(#0b132444, #0b132466), linear-gradient(var(--sky-high), var(--sky-middle));
  color: #fff;
  text-align: start;
}

.stop:hover { filter: brightness(1.25) }
.stop[aria-current="true"] { box-shadow: inset 0 0 0 2px var(--gold) }
.stop b { font: 1.25rem var(--font-heading) }
.title { grid-column: 1 / -1; font-size: 0.8rem; white-space: nowrap }
.matched { color: var(--gold) }

.heading { display: flex; align-items: center; justify-content: space-between; margin: 16px 0 10px }
.heading h3 { margin: 0 }
.none-yet { margin: 0; color: var(--muted-foreground); font-size: 0.9rem }
.your-pairs { grid-template-columns: repeat(auto-fill, minmax(min(18rem, 100%), 1fr)) }
.your-pairs .stop { container-type: inline-size }
.best { color: var(--gold); font-size: 0.8rem }

/* Twelve gestures just fill the button. A long list's rows are only laid out as they come into view. */
.small-row {
  --token-size: calc(100cqw / 12 - 2px);
  grid-column: 1 / -1;
  display: flex;
  gap: 2px;
  height: var(--token-size);
  content-visibility: auto;
  overflow-clip-margin: 6px;
}

/* It sits on the button's top edge, so that the buttons keep their size. */
.unfinished {
  position: absolute;
  top: -6px;
  right: 8px;
  padding: 0 6px;
  border-radius: 6px;
  background: var(--gold);
  color: var(--background);
  font-size: 0.7rem;
  line-height: 1.3;
}
