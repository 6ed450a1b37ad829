.draft {
  --lane-height: 76px;
  --columns: 12;
  display: grid;
  grid-template-columns: 4.5rem minmax(0, 1fr);
  align-items: center;
  column-gap: 12px;
  padding-block: 8px;
}

.name { font: italic 1.2rem var(--font-heading) }
.name-upper { color: var(--upper-bird) }
.name-lower { color: var(--lower-bird) }

.places {
  container-type: inline-size;
  display: grid;
  grid-template-columns: repeat(var(--columns), minmax(0, 1fr));
  grid-auto-rows: var(--lane-height);
  margin: 0;
  padding: 0;
  list-style: none;
}

.places-upper { --bird: var(--upper-bird) }
.places-lower { --bird: var(--lower-bird) }

li {
  --token-size: calc(min(100cqw / var(--columns), var(--lane-height) - 4px) * 0.88);
  display: grid;
  place-items: center;
  margin: 0;
}

li button {
  width: var(--token-size);
  height: var(--token-size);
  min-height: 0;
  padding: 0;
  border-radius: 22%;
  background: none;
  transition: scale 0.2s;
}

.vacant {
  border: 1.5px dashed color-mix(in srgb, var(--bird) 35%, transparent);
  color: var(--bird);
  font-size: 1.4rem;
  text-align: center;
}

[aria-current="true"] { box-shadow: 0 0 0 2px var(--background), 0 0 0 4px #fff }
.sounding button:not(.vacant) { scale: 1.12; filter: brightness(1.08) drop-shadow(0 0 5px #fffb) }

.palette fieldset { grid-column: 1 / -1 }
.palette .drop { font-size: calc(var(--token-size) * 0.21) }
.teach { margin-left: auto }

/* On a phone the rows take two lines, and are laid over each other as they are in a game. */
@media (width < 640px) {
  .draft {
    --lane-height: 58px;
    --columns: 6;
    grid-template-columns: minmax(0, 1fr);
    padding-block: 0;
    background: linear-gradient(#fff3 0 0) no-repeat 0 50% / 100% 1px;
  }

  .name { padding-left: 10px; font-size: 0.95rem }
  .name-lower { grid-row: 3 }
  .places { grid-area: 2 / 1; row-gap: calc(var(--lane-height) + 17px); pointer-events: none }
  .places-upper { margin-bottom: var(--lane-height) }
  .places-lower { margin-top: var(--lane-height) }
  li button { pointer-events: auto }
}
