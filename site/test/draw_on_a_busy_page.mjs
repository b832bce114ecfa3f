#!/usr/bin/env node
// Draws on the built page without waiting for it, as a hand does, and checks that no ink is lost.
import assert from "node:assert/strict";
import { setTimeout as sleep } from "node:timers/promises";
import { until } from "./helpers/built_site.mjs";
import { cardOf, through } from "./helpers/cards.mjs";
import { withChromium } from "./helpers/chromium.mjs";
import { openEditor } from "./helpers/editor.mjs";

const crosshatching = Array.from({ length: 100 }, (_, n) => [
  through([4400, 2200 + n * 10], [5400, 2200 + n * 10]),
  through([4400 + n * 10, 2200], [4400 + n * 10, 3200]),
]).flat();

// Four lines, each of seven words that read "nit".
const lettering = Array.from({ length: 28 }, (_, n) => {
  const at = (x, y) => [300 + (n % 7) * 780 + x, 600 + Math.floor(n / 7) * 600 - y];
  return [
    through(at(0, 180), at(0, 0)),
    through(at(0, 130), at(60, 180), at(130, 130), at(130, 0)),
    through(at(220, 180), at(220, 0)),
    through(at(220, 270), at(234, 256)),
    through(at(370, 290), at(370, 0)),
    through(at(310, 190), at(440, 190)),
  ];
}).flat();

let seed = 26;

await withChromium(async (chromium) => {
  await drawRings("mouse", await open(chromium, crosshatching, 1280), 10);
  const phone = await open(chromium, lettering, 390);
  await phone.call("Emulation.setCPUThrottlingRate", { rate: 4 });
  await drawRings("touch", phone, 20);
  for (const pointer of ["mouse", "touch", "pen"]) {
    await scribble(pointer, await open(chromium, [], pointer === "touch" ? 390 : 1280));
  }
  await drawWithoutListedMoves(await open(chromium, [], 1280));
});

async function drawRings(pointer, editor, tolerance) {
  const centers = [1000, 1600, 2200, 2800, 3400];
  const ring = (x) => Array.from({ length: 61 }, (_, n) => [x + 200 * Math.cos((n * Math.PI) / 30), 3000 + 200 * Math.sin((n * Math.PI) / 30)]);
  const ink = await draw(pointer, editor, centers.map(ring), { move: 10, lift: 150 });
  const errors = centers.map((x, n) => Math.round(Math.max(...ring(x).map((place) => distance(place, ink[n])))));
  assert.ok(Math.max(...errors) <= tolerance, `rings by ${pointer} are out by ${errors.join(", ")}`);
  console.log(`rings by ${pointer} on a full card are true to ${Math.max(...errors)} units`);
  await editor.call("Page.close");
}

// Each scribble leaves the same ink whether the page hears its moves one by one, or all at once.
async function scribble(pointer, editor) {
  for (const hand of ["a free hand", "Steady hand"]) {
    if (hand === "Steady hand") await editor.press(hand);
    const lines = [anyScribble(), anyScribble()];
    const unhurried = await draw(pointer, editor, lines);
    const hurried = await draw(pointer, editor, lines, { move: 1, lift: 1, stall: 500 });
    assert.deepEqual(hurried, unhurried, `a busy page changed the ink by ${pointer}, with ${hand}`);
  }
  console.log(`a busy page keeps the same ink by ${pointer} as an idle one`);
  await editor.call("Page.close");
}

async function drawWithoutListedMoves(editor) {
  const lines = [anyScribble()];
  const listed = await draw("mouse", editor, lines);
  await editor.run(() => delete PointerEvent.prototype.getCoalescedEvents);
  assert.deepEqual(await draw("mouse", editor, lines), listed);
  console.log("a browser that doesn't list an event's moves still draws");
}

// It darts, creeps, and trembles at rest.
function anyScribble() {
  const line = [[3000, 1800], [3400, 1500]];
  while (line.length < 30) {
    const reach = [4, 40, 400][Math.floor(chance() * 3)];
    line.push(line.at(-1).map((at) => at + (chance() * 2 - 1) * reach));
  }
  return line;
}

// From 0 to 1, and the same on every run.
function chance() {
  seed = (seed * 48271) % 2147483647;
  return seed / 2147483647;
}

// How far a place is from the line through these points.
function distance([x, y], points) {
  const fromSteps = points.slice(1).map(([toX, toY], step) => {
    const [across, down] = [points[step][0] - toX, points[step][1] - toY];
    const share = Math.min(1, Math.max(0, ((x - toX) * across + (y - toY) * down) / (across ** 2 + down ** 2 || 1)));
    return Math.hypot(toX + across * share - x, toY + down * share - y);
  });
  return Math.min(...fromSteps);
}

async function open(chromium, strokes, width) {
  const [editor, card] = [await openEditor(chromium, width), cardOf(strokes)];
  await editor.store(card);
  await editor.load(card);
  return editor;
}

// Takes a pointer along each line, and gives the ink that's added. It waits for the page at each
// step, unless a `pace` says how many milliseconds follow each `move` and `lift`, and for how many
// the page is to `stall` at the start.
async function draw(pointer, editor, lines, pace) {
  const before = (await editor.ink()).length;
  const routes = await Promise.all(lines.map((line) => editor.onScreen(line)));
  const sent = pace?.stall ? [editor.run((time) => { for (const end = Date.now() + time; Date.now() < end; ); }, pace.stall)] : [];
  for (const spots of routes) {
    for (const [n, spot] of spots.entries()) {
      sent.push(editor.send(pointer, n === 0 ? "press" : "move", spot));
      await (pace ? sleep(pace.move) : sent.at(-1));
    }
    sent.push(editor.send(pointer, "lift", spots.at(-1)));
    await (pace ? sleep(pace.lift) : sent.at(-1));
  }
  await Promise.all(sent);
  await until("the strokes", async () => (await editor.ink()).length === before + lines.length);
  return (await editor.ink()).slice(before);
}
