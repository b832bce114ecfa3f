#!/usr/bin/env node
// Sorts and arranges a card of 1,000 strokes on the built page, and prints how long each step takes.
import assert from "node:assert/strict";
import { mkdtempSync, rmSync } from "node:fs";
import { tmpdir } from "node:os";
import { join } from "node:path";
import { site, until } from "./playing/built_site.mjs";
import { Chromium, findChromium } from "./playing/chromium.mjs";

// Twenty lines of ten words, which run from 200 to 5740 across and from 200 to 3340 down.
const strokes = Array.from({ length: 1000 }, (_, n) => {
  const [left, top] = [200 + (n % 50) * 80 + Math.floor((n % 50) / 5) * 175, 200 + Math.floor(n / 50) * 160];
  return { points: Array.from({ length: 21 }, (_, i) => ({ x: left + Math.round(i * 2.25), y: top + Math.abs((i % 10) - 5) * 20 })) };
});

// The words are written by turns, a letter at a time, and each from right to left.
const clips = [4, 3, 2, 1, 0].flatMap((letter) => Array.from({ length: 200 }, (_, word) => ({ stroke: word * 5 + letter, from: 0, to: 20 })));

const profile = mkdtempSync(join(tmpdir(), "inkling-"));
const chromium = new Chromium(findChromium() ?? assert.fail("this test needs Chromium"), profile);
const editor = await chromium.openWindow(1280, 800);

try {
  await editor.visit(`${site}/blank.html`);
  await editor.run((card) => localStorage.setItem("card", JSON.stringify(card)), { track: { strokes, clips } });
  await timed("opening", open);
  await timed("Write words left to right", () => editor.press("Write words left to right"));
  const drawn = await paths();
  assert.deepEqual(drawn, strokes.map(({ points }) => `M${points.map(({ x, y }) => `${x} ${y}`).join("L")}`));

  for (const label of ["Arrange", "Select word", "Write earlier", "Write later", "Select all", "Smaller"]) {
    await timed(label, () => editor.press(label));
  }
  const shrunk = await paths();
  assert.notDeepEqual(shrunk, drawn);

  await point("mousePressed", 0.5);
  await timed("ten moves of a drag", async () => {
    for (let step = 1; step <= 10; step++) await point("mouseMoved", 0.5 + step / 200);
  });
  await timed("the drop", () => point("mouseReleased", 0.55));
  assert.notDeepEqual(await paths(), shrunk);
  await timed("Undo", () => editor.press("Undo"));

  await timed("opening again", open);
  assert.deepEqual(await paths(), shrunk);
  for (const label of ["Arrange", "Select all", "Larger"]) await editor.press(label);
  assert.deepEqual(await paths(), drawn);
  await timed("Erase selection", () => editor.press("Erase selection"));
  assert.deepEqual(await paths(), []);
} finally {
  await chromium.close();
  rmSync(profile, { recursive: true, maxRetries: 10 });
}

async function timed(what, step) {
  const start = performance.now();
  await step();
  console.log(`${what}: ${Math.round(performance.now() - start)} ms`);
}

async function open() {
  await editor.visit(site);
  await until("the card", () => editor.run(() => document.querySelector(".clip") !== null));
}

function paths() {
  return editor.run(() => [...document.querySelectorAll(".thumbnail .part")].map((path) => path.getAttribute("d")));
}

// The mouse is halfway down the card, and this share of the way across it.
async function point(type, share) {
  const card = await editor.run(() => document.querySelector("#card").getBoundingClientRect().toJSON());
  const place = { x: card.x + card.width * share, y: card.y + card.height / 2 };
  await editor.call("Input.dispatchMouseEvent", { type, button: "left", buttons: Number(type !== "mouseReleased"), ...place });
  await editor.run(() => new Promise(requestAnimationFrame));
}
