.upper { --wing: #54403f; --bill: var(--upper-bird); --breath-delay: 0s }
.lower { --wing: #34445e; --bill: #ffd9a0; --breath-delay: -1.7s }

.shadow { fill: #0004 }
.plumage { fill: #fffaf2 }
.belly { fill: #d9d3dd }
.tail { fill: #2a2a38 }
.neck { fill: none; stroke: #fffaf2; stroke-width: 41; stroke-linecap: round }
.leg { stroke: #d9a9ae; stroke-width: 6; stroke-linecap: round }
.foot { fill: #e6b8bb }
.wing { fill: var(--wing) }
.far { fill: color-mix(in srgb, var(--wing) 72%, black) }
.feathers { fill: none; stroke: #fff3; stroke-width: 1.6; stroke-linecap: round }
.bill { fill: var(--bill) }
.lower-bill { fill: color-mix(in srgb, var(--bill) 80%, #7a3b3b) }
.bill-tip { fill: #7d8ba1 }
.cheek { fill: #8b90a02e }
.brow, .eye { fill: #20222e }
.glint { fill: #fff }

@media (prefers-reduced-motion: no-preference) {
  .breathing { animation: breathe 2.2s var(--breath-delay) ease-in-out infinite alternate }
}

@keyframes breathe {
  to { translate: 0 2.5px }
}
