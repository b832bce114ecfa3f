.highlight { stroke: var(--selection); stroke-width: 120; opacity: 0.3 }

.frame, .box { stroke: var(--selection); stroke-width: 1.5px; vector-effect: non-scaling-stroke }
.box { fill: var(--selection); fill-opacity: 0.08; stroke-dasharray: 4 5 }
