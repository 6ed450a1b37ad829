.scene {
  container-type: size;
  position: relative;
  height: clamp(210px, min(100dvh - 464px, 60vw), 480px);
  overflow: hidden;
  background: linear-gradient(var(--sky-high), var(--sky-middle) 42%, var(--sky-low) 70%);
}

svg { display: block; width: 100%; height: 100%; overflow: visible }

.dancer { transition: translate 1.2s ease-in-out }
.dancer-upper { translate: -160px 0 }
.dancer-lower { translate: 160px 0 }
.dancer-upper.close { translate: -118px 0 }
.dancer-lower.close { translate: 118px 0 }

.flock { fill: none; stroke: #fff; stroke-width: 2.2; stroke-linecap: round; opacity: 0.85 }

@media (prefers-reduced-motion: no-preference) {
  .flock { animation: pass 16s linear infinite }
  .flock path { animation: wingbeat 0.7s calc(var(--order) * -0.2s) ease-in-out infinite alternate }
}

@keyframes pass {
  from { translate: -420px 40px; opacity: 0 }
  8%, 88% { opacity: 0.85 }
  to { translate: 800px -30px; opacity: 0 }
}

@keyframes wingbeat {
  to { scale: 1 0.25 }
}

/* --unit is the size on the screen of one unit of the drawing. */
.caption {
  --unit: min(100cqw / 640, 100cqh / 340);
  --token-size: calc(54 * var(--unit));
  position: absolute;
  bottom: calc(200 * var(--unit));
  animation: rise 0.2s ease-out;
}

.caption-upper { right: calc(50% + 215 * var(--unit)) }
.caption-lower { left: calc(50% + 215 * var(--unit)) }

@keyframes rise {
  from { opacity: 0.3; translate: 0 6px }
}
