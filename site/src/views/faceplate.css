.hints text { font: italic 400 18px Georgia, "Times New Roman", serif }
.model { font-size: 17px; letter-spacing: 0.24em }
.stripe { fill: var(--lit) }
.slot { stroke: #3a342b; stroke-width: 11; stroke-linecap: round }
.ruler { stroke: #a3967a; stroke-width: 9; stroke-dasharray: 2 18 }

@media (max-width: 600px) {
  .hints text, .model { display: none }
}
