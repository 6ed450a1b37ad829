.feathers { display: inline-flex; flex: none; gap: 0.1em }
.earned, .unearned { width: 1em; height: 1em }
.earned { color: var(--gold); fill: #f3c87744 }
.unearned { color: #ffffff30 }
