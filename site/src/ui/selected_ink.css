.highlight { stroke: var(--selection); stroke-width: 120; opacity: 0.3 }

.frame, .box, .handle { stroke: var(--selection); stroke-width: 1.5px; vector-effect: non-scaling-stroke }
.handle { fill: #fff; stroke-width: 2px }
.box { fill: var(--selection); fill-opacity: 0.08; stroke-dasharray: 4 5 }
