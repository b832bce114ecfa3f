.highlight { stroke: var(--selection); stroke-width: 120; opacity: 0.3 }
