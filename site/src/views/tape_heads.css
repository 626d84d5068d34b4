.casing { stroke: #3a403b; stroke-width: 2; stroke-linejoin: round }
.tag { fill: var(--lit) }
.gap { stroke: var(--lit); stroke-width: 3 }
.glow { fill: var(--lit); opacity: 0.45 }
.name { fill: #17130a; font-size: 21px }
.delay { font-size: 15px; stroke: #eadfc2; stroke-width: 5; stroke-linejoin: round; paint-order: stroke; pointer-events: none }

.record { --lit: #2b2622 }
.record .gap { stroke: var(--cream) }
.record .name { fill: #ff8f7a; font-size: 14px }

.muted-head { --lit: #98958a }
.muted-head .name { fill: #4b483f }
