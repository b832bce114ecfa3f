#!/usr/bin/env node
// Draws on the built page without waiting for it, as a hand does, and checks that no ink is lost.
import assert from "node:assert/strict";
import { mkdtempSync, rmSync } from "node:fs";
import { tmpdir } from "node:os";
import { join } from "node:path";
import { setTimeout as sleep } from "node:timers/promises";
import { site, until } from "./playing/built_site.mjs";
import { through } from "./playing/cards.mjs";
import { Chromium, findChromium } from "./playing/chromium.mjs";

const crosshatching = Array.from({ length: 100 }, (_, n) => [
  through([4400, 2200 + n * 10], [5400, 2200 + n * 10]),
  through([4400 + n * 10, 2200], [4400 + n * 10, 3200]),
]).flat();

// Four lines, each of seven words that read "nit".
const lettering = Array.from({ length: 28 }, (_, n) => {
  const at = (x, y) => [300 + (n % 7) * 780 + x, 600 + Math.floor(n / 7) * 600 - y];
  return [
    through(at(0, 180), at(0, 0)),
    through(at(0, 130), at(60, 180), at(130, 130), at(130, 0)),
    through(at(220, 180), at(220, 0)),
    through(at(220, 270), at(234, 256)),
    through(at(370, 290), at(370, 0)),
    through(at(310, 190), at(440, 190)),
  ];
}).flat();

let seed = 26;

const profile = mkdtempSync(join(tmpdir(), "inkling-"));
const chromium = new Chromium(findChromium() ?? assert.fail("this test needs Chromium"), profile);

try {
  await drawRings("mouse", await open(crosshatching, 1280), 10);
  const phone = await open(lettering, 390);
  await phone.call("Emulation.setCPUThrottlingRate", { rate: 4 });
  await drawRings("touch", phone, 20);
  for (const pointer of ["mouse", "touch", "pen"]) await scribble(pointer);
  await drawWithoutListedMoves();
} finally {
  await chromium.close();
  rmSync(profile, { recursive: true, maxRetries: 10 });
}

async function drawRings(pointer, editor, tolerance) {
  const centers = [1000, 1600, 2200, 2800, 3400];
  const ring = (x) => Array.from({ length: 61 }, (_, n) => [x + 200 * Math.cos((n * Math.PI) / 30), 3000 + 200 * Math.sin((n * Math.PI) / 30)]);
  const ink = await draw(pointer, editor, centers.map(ring), { move: 10, lift: 150 });
  const errors = centers.map((x, n) => Math.round(Math.max(...ring(x).map((place) => distance(place, ink[n])))));
  assert.ok(Math.max(...errors) <= tolerance, `rings by ${pointer} are out by ${errors.join(", ")}`);
  console.log(`rings by ${pointer} on a full card are true to ${Math.max(...errors)} units`);
  await editor.call("Page.close");
}

// Each scribble leaves the same ink whether the page hears its moves one by one, or all at once.
async function scribble(pointer) {
  const editor = await open([], pointer === "touch" ? 390 : 1280);
  for (const hand of ["a free hand", "Steady hand"]) {
    if (hand === "Steady hand") await editor.press(hand);
    const lines = [anyScribble(), anyScribble()];
    const unhurried = await draw(pointer, editor, lines);
    const hurried = await draw(pointer, editor, lines, { move: 1, lift: 1, stall: 500 });
    assert.deepEqual(hurried, unhurried, `a busy page changed the ink by ${pointer}, with ${hand}`);
  }
  console.log(`a busy page keeps the same ink by ${pointer} as an idle one`);
  await editor.call("Page.close");
}

async function drawWithoutListedMoves() {
  const editor = await open([], 1280);
  const lines = [anyScribble()];
  const listed = await draw("mouse", editor, lines);
  await editor.run(() => delete PointerEvent.prototype.getCoalescedEvents);
  assert.deepEqual(await draw("mouse", editor, lines), listed);
  console.log("a browser that doesn't list an event's moves still draws");
}

// It darts, creeps, and trembles at rest.
function anyScribble() {
  const line = [[3000, 1800], [3400, 1500]];
  while (line.length < 30) {
    const reach = [4, 40, 400][Math.floor(chance() * 3)];
    line.push(line.at(-1).map((at) => at + (chance() * 2 - 1) * reach));
  }
  return line;
}

// From 0 to 1, and the same on every run.
function chance() {
  seed = (seed * 48271) % 2147483647;
  return seed / 2147483647;
}

// How far a place is from the line through these points.
function distance([x, y], points) {
  const fromSteps = points.slice(1).map(([toX, toY], step) => {
    const [across, down] = [points[step][0] - toX, points[step][1] - toY];
    const share = Math.min(1, Math.max(0, ((x - toX) * across + (y - toY) * down) / (across ** 2 + down ** 2 || 1)));
    return Math.hypot(toX + across * share - x, toY + down * share - y);
  });
  return Math.min(...fromSteps);
}

async function open(strokes, width) {
  const editor = await chromium.openWindow(width, 800);
  await editor.call("Storage.clearDataForOrigin", { origin: site, storageTypes: "all" });
  await editor.visit(`${site}/blank.html`);
  const clips = strokes.map(({ points }, stroke) => ({ stroke, from: 0, to: points.length - 1 }));
  await editor.run((card) => localStorage.setItem("card", JSON.stringify(card)), { track: { strokes, clips } });
  await editor.visit(site);
  await until("the card", async () => (await inkOf(editor)).length === strokes.length && editor.run(() => document.querySelector("#card") !== null));
  return editor;
}

// Takes a pointer along each line, and gives the ink that's added. It waits for the page at each
// step, unless a `pace` says how many milliseconds follow each `move` and `lift`, and for how many
// the page is to `stall` at the start.
async function draw(pointer, editor, lines, pace) {
  const before = (await inkOf(editor)).length;
  const card = await editor.run(() => document.querySelector("#card").getBoundingClientRect().toJSON());
  const sent = pace?.stall ? [editor.run((time) => { for (const end = Date.now() + time; Date.now() < end; ); }, pace.stall)] : [];
  for (const line of lines) {
    const places = line.map(([x, y]) => ({ x: card.x + (card.width * x) / 6000, y: card.y + (card.height * y) / 3600 }));
    for (const [n, place] of places.entries()) {
      sent.push(send(pointer, editor, n === 0 ? "press" : "move", place));
      await (pace ? sleep(pace.move) : sent.at(-1));
    }
    sent.push(send(pointer, editor, "lift", places.at(-1)));
    await (pace ? sleep(pace.lift) : sent.at(-1));
  }
  await Promise.all(sent);
  await until("the strokes", async () => (await inkOf(editor)).length === before + lines.length);
  return (await inkOf(editor)).slice(before);
}

function send(pointer, editor, step, place) {
  if (pointer === "touch") {
    const type = { press: "touchStart", move: "touchMove", lift: "touchEnd" }[step];
    return editor.call("Input.dispatchTouchEvent", { type, touchPoints: step === "lift" ? [] : [place] });
  }
  const type = { press: "mousePressed", move: "mouseMoved", lift: "mouseReleased" }[step];
  return editor.call("Input.dispatchMouseEvent", { pointerType: pointer, type, button: "left", buttons: Number(step !== "lift"), ...place });
}

// The points of each clip on the track.
async function inkOf(editor) {
  const paths = await editor.run(() => [...document.querySelectorAll(".thumbnail .part")].map((path) => path.getAttribute("d")));
  return paths.map((path) => path.slice(1).split("L").map((point) => point.split(" ").map(Number)));
}
