#!/usr/bin/env node
// Sorts and arranges a card of 1,000 strokes on the built page, and prints how long each step takes.
import assert from "node:assert/strict";
import { withChromium } from "./helpers/chromium.mjs";
import { openEditor } from "./helpers/editor.mjs";

// Twenty lines of ten words, which run from 200 to 5740 across and from 200 to 3340 down.
const strokes = Array.from({ length: 1000 }, (_, n) => {
  const [left, top] = [200 + (n % 50) * 80 + Math.floor((n % 50) / 5) * 175, 200 + Math.floor(n / 50) * 160];
  return { points: Array.from({ length: 21 }, (_, i) => ({ x: left + Math.round(i * 2.25), y: top + Math.abs((i % 10) - 5) * 20 })) };
});

// The words are written by turns, a letter at a time, and each from right to left.
const clips = [4, 3, 2, 1, 0].flatMap((letter) => Array.from({ length: 200 }, (_, word) => ({ stroke: word * 5 + letter, from: 0, to: 20 })));

const card = { track: { strokes, clips } };

await withChromium(async (chromium) => {
  const editor = await openEditor(chromium);
  await editor.store(card);
  await timed("opening", () => editor.load(card));
  await timed("Write words left to right", () => editor.press("Write words left to right"));
  const drawn = await editor.ink();
  assert.deepEqual(drawn, strokes.map(({ points }) => points.map(({ x, y }) => [x, y])));

  for (const label of ["Arrange", "Select word", "Write earlier", "Write later", "Select all", "Smaller"]) {
    await timed(label, () => editor.press(label));
  }
  const shrunk = await editor.ink();
  assert.notDeepEqual(shrunk, drawn);

  await drag(editor, "press", 3000);
  await timed("ten moves of a drag", async () => {
    for (let step = 1; step <= 10; step++) await drag(editor, "move", 3000 + 30 * step);
  });
  await timed("the drop", () => drag(editor, "lift", 3300));
  assert.notDeepEqual(await editor.ink(), shrunk);
  await timed("Undo", () => editor.press("Undo"));

  await timed("opening again", () => editor.load(card));
  assert.deepEqual(await editor.ink(), shrunk);
  for (const label of ["Arrange", "Select all", "Larger"]) await editor.press(label);
  assert.deepEqual(await editor.ink(), drawn);
  await timed("Erase selection", () => editor.press("Erase selection"));
  assert.deepEqual(await editor.ink(), []);
});

async function timed(what, step) {
  const start = performance.now();
  await step();
  console.log(`${what}: ${Math.round(performance.now() - start)} ms`);
}

// One step of a drag, halfway down the card.
async function drag(editor, step, across) {
  await editor.point("mouse", step, [across, 1800]);
  await editor.catchUp();
}
