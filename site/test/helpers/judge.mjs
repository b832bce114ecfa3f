// Judges frames by their pixels. It runs in the browser, and knows just the card that was saved.

const [width, height, unitsAPixel] = [1200, 720, 5];

// Within this many units of the ink's edge, a pixel may be of any shade.
const blur = 5;

// Half of each nib's size, along its edge and across it. Its edge rises to the right at 45 degrees.
const nibs = { italic: [26, 6.5], fine: [9, 9], bold: [21, 21] };

const papers = {
  ivory: { paper: [255, 250, 240], ink: [37, 40, 61] },
  midnight: { paper: [23, 31, 56], ink: [239, 213, 150] },
};

// The pen's route is every step of every clip, in the order of writing.
function routeOf({ strokes, clips }) {
  return clips.flatMap((clip) => {
    const points = strokes[clip.stroke].points.slice(clip.from, clip.to + 1);
    if (clip.timing.is_reversed) points.reverse();
    return points.slice(1).map((point, i) => [points[i], point]);
  });
}

// For each pixel, the first step at which it's under a nib that has been grown by `margin`.
function firstSteps(route, [long, short], margin) {
  const first = new Float64Array(width * height).fill(Infinity);
  route.forEach(([from, to], step) => {
    for (let part = 0; part <= 32; part++) {
      const x = from.x + ((to.x - from.x) * part) / 32;
      const y = from.y + ((to.y - from.y) * part) / 32;
      for (const row of pixelsNear(y, height)) {
        for (const column of pixelsNear(x, width)) {
          const [right, down] = [(column + 0.5) * unitsAPixel - x, (row + 0.5) * unitsAPixel - y];
          const isUnder = Math.hypot((right - down) / (long + margin), (right + down) / (short + margin)) <= Math.SQRT2;
          if (isUnder) first[row * width + column] = Math.min(first[row * width + column], step);
        }
      }
    }
  });
  return first;
}

function pixelsNear(place, limit) {
  const near = Array.from({ length: 17 }, (_, i) => Math.floor(place / unitsAPixel) - 8 + i);
  return near.filter((pixel) => 0 <= pixel && pixel < limit);
}

export class Judge {
  #canvas = new OffscreenCanvas(width, height).getContext("2d", { willReadFrequently: true });

  constructor({ track, look }) {
    const route = routeOf(track);
    this.steps = route.length;
    this.colors = papers[look.paper];
    this.covering = firstSteps(route, nibs[look.nib], -blur);
    this.touching = firstSteps(route, nibs[look.nib], blur);
  }

  // The first `done` steps of the route have all their ink, and it takes the first `begun` to
  // account for the ink that shows. `stray` counts the pixels of ink that no step accounts for.
  #read(image) {
    this.#canvas.clearRect(0, 0, width, height);
    this.#canvas.drawImage(image, 0, 0);
    image.close();
    const { data } = this.#canvas.getImageData(0, 0, width, height);
    const has = (at, [red, green, blue]) =>
      Math.abs(data[4 * at] - red) + Math.abs(data[4 * at + 1] - green) + Math.abs(data[4 * at + 2] - blue) <= 12;

    let [done, begun, stray] = [this.steps, 0, 0];
    for (let at = 0; at < width * height; at++) {
      if (this.covering[at] < done && !has(at, this.colors.ink)) done = this.covering[at];
      if (has(at, this.colors.paper)) continue;
      if (this.touching[at] === Infinity) stray++;
      else begun = Math.max(begun, this.touching[at] + 1);
    }
    return { done, begun, stray };
  }

  async readScreenshot(base64) {
    const png = await (await fetch(`data:image/png;base64,${base64}`)).blob();
    return this.#read(await createImageBitmap(png));
  }

  // Each frame, as the browser's own decoder shows it, with the second at which it appears.
  async readGif(base64) {
    const data = await (await fetch(`data:image/gif;base64,${base64}`)).arrayBuffer();
    const decoder = new ImageDecoder({ type: "image/gif", data });
    await Promise.all([decoder.tracks.ready, decoder.completed]);
    const { frameCount, repetitionCount } = decoder.tracks.selectedTrack;
    const frames = [];
    for (let frameIndex = 0; frameIndex < frameCount; frameIndex++) {
      const { image } = await decoder.decode({ frameIndex });
      frames.push({ time: image.timestamp / 1e6, ...this.#read(image) });
    }
    return { frames, repeats: repetitionCount > 0 };
  }
}
