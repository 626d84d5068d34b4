.hints text { font: italic 400 18px Georgia, "Times New Roman", serif }

.model { font-size: 17px; letter-spacing: 0.24em }
.stripe { fill: var(--lit) }

/* The idler slides along this. */
.slot { stroke: #3a342b; stroke-width: 11; stroke-linecap: round }
.ruler { stroke: #a3967a; stroke-width: 9; stroke-dasharray: 2 18 }

.glass { fill: #211d19; stroke: #fff8; stroke-width: 1.5 }
.figure { fill: var(--gold); font: 700 18px ui-monospace, Menlo, Consolas, monospace }
.legend { font-size: 12px; letter-spacing: 0.1em; text-anchor: end }

.bar { fill: var(--green); opacity: 0.16 }
.bar:nth-last-of-type(-n + 6) { fill: var(--gold) }
.bar:nth-last-of-type(-n + 2) { fill: var(--red) }
.bar.lit { opacity: 1 }

#limiter { fill: #958e7c; font-size: 14px }
#limiter.reined { fill: #ff7a62 }
