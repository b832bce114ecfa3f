.stage {
  container-type: size;
  display: grid;
  place-items: center;
}

/* The pointer's place is worked out from this box, so it has to keep the card's exact shape. */
#card {
  width: min(100cqw, 100cqh * 5 / 3);
  touch-action: none;
  user-select: none;
}

.welcome {
  font-family: var(--font-heading);
  font-style: italic;
  text-anchor: middle;
  opacity: 0.65;
}

/* What's on the card comes and goes, and mustn't take a finger's touch away with it. */
#card > * { pointer-events: none }

.guides { stroke-width: 7; opacity: 0.25 }
.halo { stroke-width: 150; opacity: 0.3 }

.pen .shadow { fill: #0002 }
.pen .holder { fill: #3a2327; stroke: #fff5; stroke-width: 5 }
.pen .nib { fill: #dcb45e; stroke: #8a6724; stroke-width: 6 }
.pen .slit { stroke: #6b4e17; stroke-width: 7 }
