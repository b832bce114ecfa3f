// Strokes and cards, in the form that the page stores.

// A stroke through these corners, with a point about every 25 units.
export function through(...corners) {
  const points = [{ x: corners[0][0], y: corners[0][1] }];
  for (const [toX, toY] of corners.slice(1)) {
    const { x, y } = points.at(-1);
    const steps = Math.max(1, Math.round(Math.hypot(toX - x, toY - y) / 25));
    for (let step = 1; step <= steps; step++) {
      points.push({ x: Math.round(x + ((toX - x) * step) / steps), y: Math.round(y + ((toY - y) * step) / steps) });
    }
  }
  return { points };
}

// A card with a clip for each of these strokes.
export function cardOf(strokes) {
  return { track: { strokes, clips: strokes.map(({ points }, stroke) => ({ stroke, from: 0, to: points.length - 1 })) } };
}
