.hints text { font: italic 400 18px Georgia, "Times New Roman", serif }

.glass { fill: #211d19; stroke: #fff8; stroke-width: 1.5 }
.figure { fill: var(--gold); font: 700 18px ui-monospace, Menlo, Consolas, monospace }
.legend { font-size: 12px; letter-spacing: 0.1em }
