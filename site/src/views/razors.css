.mat { fill: none; stroke: var(--blue); opacity: 0.6 }
.line { stroke: #bfe4ff; stroke-width: 2.5; stroke-dasharray: 6 4 }
.steel, .grip { stroke: #223544; stroke-width: 2; stroke-linejoin: round }
.grip { fill: var(--blue) }
.ridges { stroke: #223544; stroke-width: 2 }

@media (max-width: 600px) {
  .reach, .line, .steel, .grip, .ridges { scale: 1.8 1.2 }
}
