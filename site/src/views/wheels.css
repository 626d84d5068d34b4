.reel:not(.held) { cursor: grab }
.reel:is(:hover, .held) .flange { stroke: var(--red); stroke-width: 4 }
.flange { stroke: #5d625f; stroke-width: 2 }
.knurl { fill: none; stroke: #6b706e; stroke-width: 8; stroke-dasharray: 0.7 1.3 }
.window { fill: #2b2622; stroke: #2b2622; stroke-width: 9; stroke-linejoin: round }
.hub { fill: var(--red); stroke: #2b2622; stroke-width: 3 }
.spindle { stroke: var(--cream); stroke-width: 7; stroke-linecap: round }

.idler { fill: #3a403b }
.rim { fill: #3d443e; stroke: #a9aeab; stroke-width: 11 }
.spoke { fill: none; stroke: #a9aeab; stroke-width: 9 }
.cap { stroke: #5d625f; stroke-width: 2 }
