.warp { display: block; width: 100%; overflow: visible }

.threads { fill: none; stroke-width: 1.2; stroke-opacity: 0.5 }
.threads .top { stroke-width: 2.4; stroke-opacity: 1 }
.rope { fill: none; stroke-width: 2.6; stroke-opacity: 0.4; stroke-linecap: round; stroke-linejoin: round }
.rope .near { stroke-opacity: 1 }
.post { fill: #8a6440 }

.face { transition: rotate 220ms ease-out }
.face rect { fill: #dcc9a3; stroke: #5d4730 }
.face circle { stroke: #3a2b1d }

text { font-size: 11px; text-anchor: end; fill: var(--muted-foreground); font-variant-numeric: tabular-nums }
.note { fill: #33251a; font-size: 10px; font-weight: 700; text-anchor: middle }
.twist { fill: var(--gold); font-size: 13px; font-weight: 700 }
.twist.zero { fill: var(--linen) }

.threads .top { animation: ring 500ms calc(80ms + var(--progress) * var(--stroke)) ease-out }
@keyframes ring { from { stroke-width: 7 } }

.shuttle { transition: translate max(var(--stroke), 200ms) ease-in-out }
.shuttle path { fill: #b07c48; stroke: #4c331c }
.shuttle rect { fill: var(--linen) }
