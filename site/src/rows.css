.rows {
  --lane-height: 76px;
  display: flex;
  gap: 12px;
}

.names {
  display: grid;
  flex: none;
  grid-auto-rows: var(--lane-height);
  align-content: start;
  align-items: center;
  min-width: 4.5rem;
  padding-block: 8px;
  font: italic 1.2rem var(--font-heading);
}

.name-upper { color: var(--upper-bird) }
.name-lower { color: var(--lower-bird) }

.frame { container-type: inline-size; flex: 1; min-width: 0; overflow-x: clip }

/* The beats shrink to fit the width, and go on to further lines once they're as small as they can
   be. A beat that's set aside is smaller, until the whole dance is. The background draws a rule
   between one line and the next. */
.lanes {
  --aside-scale: 0.6;
  --room: calc(var(--beats) - var(--together) * (1 - var(--aside-scale)) + 0.4);
  --pitch: clamp(38px, (100cqw - 20px) / var(--room), var(--lane-height) - 4px);
  --token-size: calc(var(--pitch) * 0.88);
  --aside-pitch: calc(var(--pitch) * var(--aside-scale));
  --stave-gap: 17px;
  --stave-height: calc(2 * var(--lane-height) + var(--stave-gap));
  position: relative;
  isolation: isolate;
  display: grid;
  grid-template-columns: minmax(0, 1fr);
  align-items: start;
  padding: 8px 10px;
  background: linear-gradient(to top, #fff3 1px, transparent 0) 0 0 / 100% var(--stave-height);
}

.whole { --aside-scale: 1 }

/* Each row leaves room for the other after each of its lines, and the two are laid over each other.
   A beat is as wide in one as in the other, so they break at the same beats. */
.lane {
  grid-area: 1 / 1;
  display: flex;
  flex-wrap: wrap;
  row-gap: calc(var(--stave-height) - var(--lane-height));
  margin: 0;
  padding: 0;
  list-style: none;
  pointer-events: none;
}

.lane-upper { --line: #ffb9a644; --toward-middle: calc(var(--lane-height) / 2) }
.lane-lower { --line: #9fdcf044; --toward-middle: calc(var(--lane-height) / -2) }
.lane-upper { margin-bottom: var(--lane-height) }
.lane-lower { margin-top: var(--lane-height) }
.whole .lane, .together { --line: transparent }

/* The thread that the beats are strung on fades out after the last. */
.lane::after {
  content: "";
  flex: 1;
  height: var(--lane-height);
  background: linear-gradient(90deg, var(--line), transparent) no-repeat 0 50% / 100% 2px;
}

li {
  position: relative;
  display: flex;
  flex: none;
  align-items: center;
  justify-content: center;
  width: var(--pitch);
  height: var(--lane-height);
  margin: 0;
  background: linear-gradient(var(--line) 0 0) no-repeat 0 50% / 100% 2px;
  transition: width 0.35s, translate 0.35s, margin 0.35s;
}

button {
  position: relative;
  flex: none;
  width: auto;
  padding: 0;
  border-radius: 22%;
  background: none;
  pointer-events: auto;
  transition: scale 0.2s, filter 0.2s;
}

.together { width: var(--aside-pitch); translate: 0 var(--toward-middle) }
.together button { scale: calc(var(--aside-scale) * 1.04) }
.together ~ .clash { margin-left: calc(var(--pitch) * 0.3) }
.sounding { z-index: 1 }
.sounding button { scale: 1.12; filter: brightness(1.08) drop-shadow(0 0 5px #fffb) }
.sounding.together button { scale: calc(var(--aside-scale) + 0.2) }
.chosen button { box-shadow: 0 0 0 2px var(--background), 0 0 0 4px #fff }

/* While a lesson is being considered, each gesture that it would change shows how. */
.doomed button { filter: grayscale(1) brightness(0.55) }

.doomed::after {
  content: "";
  position: absolute;
  inset: calc(50% - 2px) 4%;
  rotate: -45deg;
  border-radius: 2px;
  background: var(--clash);
}

.coming {
  --token-size: calc(var(--pitch) * 0.48);
  position: absolute;
  top: calc(50% - var(--token-size) / 2);
  left: calc(var(--token-size) * -0.5);
  z-index: 2;
  filter: drop-shadow(0 0 3px #000);
  pointer-events: none;
}

/* A dropped tile takes no room even while it fades, or the rows would wrap for that moment. */
.beat { animation: close-up 0.4s ease-in }
.added { animation: arrive 0.4s ease-out }
.dropped { width: 0; opacity: 0; scale: 0; animation: leave 0.4s ease-in }
.dropped.aside { --token-size: 0px; animation: none }

@keyframes arrive {
  from { width: 0; scale: 0 }
}

@keyframes close-up {
  from { transform: translateX(calc(var(--gaps) * 100%)) }
}

@keyframes leave {
  from { translate: calc((var(--gaps) + 0.5) * var(--pitch)); opacity: 1; scale: 1 }
}

/* Each of the two clashing beats draws half of a frame. */
.clash::before {
  content: "";
  position: absolute;
  inset: 50% -1px auto;
  height: var(--lane-height);
  translate: 0 -50%;
  background: color-mix(in srgb, var(--clash) 24%, transparent);
  border: 1.5px dashed var(--clash);
}

.lane-upper .clash::before { border-bottom: 0; border-radius: 16px 16px 0 0 }
.lane-lower .clash::before { border-top: 0; border-radius: 0 0 16px 16px }

/* Each beat that's set aside draws its piece of a band. */
.lane-upper .together::before {
  content: "";
  position: absolute;
  inset: calc(50% - var(--aside-pitch) / 2 - 6px) 0;
  z-index: -1;
  background: color-mix(in srgb, var(--gold) 20%, var(--background));
}

.lane-upper .together:not(.together ~ *)::before {
  left: -6px;
  border-start-start-radius: 16px;
  border-end-start-radius: 16px;
}

.lane-upper .last-together::before {
  right: -6px;
  border-start-end-radius: 16px;
  border-end-end-radius: 16px;
}

.set-aside {
  position: absolute;
  top: calc(var(--lane-height) + var(--aside-pitch) / 2 + 16px);
  left: 6px;
  color: var(--gold);
  font: italic clamp(0.65rem, var(--pitch) * 0.2, 0.85rem) var(--font-heading);
}

@media (width < 640px) {
  .rows { --lane-height: 58px; position: relative; padding-block: 14px }
  .names { display: contents; font-size: 0.95rem }
  .names span { position: absolute; left: 10px }
  .name-upper { top: -2px }
  .name-lower { bottom: -2px }
}
