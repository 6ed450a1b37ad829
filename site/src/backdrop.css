.glow-stop { stop-color: var(--sun) }
.far-water { stop-color: color-mix(in srgb, var(--sea) 55%, var(--sky-middle)) }
.near-water { stop-color: var(--sea) }
.sun { fill: var(--sun) }
.halo { opacity: calc(0.35 + 0.65 * var(--harmony)); transition: opacity 1.2s }
.stars { fill: #fff; opacity: var(--starlight) }
.clouds { fill: var(--sky-low); opacity: 0.3 }
.land { fill: var(--land) }
.palm { fill: none; stroke: var(--land); stroke-width: 3.5; stroke-linecap: round }
.pale { fill: #e4e9f6; opacity: 0.85 }
.lamp { fill: #ffe9a8 }
.glitter { stroke: var(--sun); stroke-width: 2.5; stroke-linecap: round; opacity: 0.7 }
.ripples { stroke: #fff; stroke-width: 1.2; stroke-linecap: round; opacity: 0.16 }
.turf { fill: var(--turf) }
.soil { fill: var(--background) }
.tussock { fill: none; stroke: var(--turf); stroke-width: 3; stroke-linecap: round }

@media (prefers-reduced-motion: no-preference) {
  .clouds { animation: drift 70s ease-in-out infinite alternate; --drift: 160px }
  .ripples { animation: drift 7s ease-in-out infinite alternate; --drift: 22px }

  .glitter path {
    animation: drift 3s calc(var(--order) * -1.1s) ease-in-out infinite alternate;
    --drift: 12px;
  }
}

@keyframes drift {
  to { translate: var(--drift) 0 }
}
