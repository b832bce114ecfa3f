#!/usr/bin/env node
// Draws on the built page in ways that the page tests can't, and checks that the card has just what
// was drawn.
import assert from "node:assert/strict";
import { mkdtempSync, rmSync } from "node:fs";
import { tmpdir } from "node:os";
import { join } from "node:path";
import { site, until } from "./playing/built_site.mjs";
import { Chromium, findChromium } from "./playing/chromium.mjs";

const profile = mkdtempSync(join(tmpdir(), "inkling-"));
let chromium, editor;

try {
  await startBrowser();
  await drawWithPalmDown();
} finally {
  await chromium.close();
  rmSync(profile, { recursive: true, maxRetries: 10 });
}

async function drawWithPalmDown() {
  await clearCard();
  await touch("touchStart", [45, 30]);
  await draw("pen", [10, 10], [20, 10]);
  await touch("touchEnd");
  assert.deepEqual(await strokes(), ["10,10 to 20,10"]);
  console.log("a stylus writes while a palm rests on the card");
}

async function startBrowser() {
  chromium = new Chromium(findChromium() ?? assert.fail("this test needs Chromium"), profile);
  editor = await chromium.openWindow(1280, 800);
  await editor.visit(site);
  await until("the editor", () => editor.run(() => document.querySelector("#card") !== null));
}

async function clearCard() {
  await editor.run(() => [...document.querySelectorAll(".toolbar button")].find((button) => /Start|Clear/.test(button.textContent))?.click());
  await until("a blank card", async () => (await strokes()).length === 0);
}

// Places are in hundreds of the card's units.
async function onScreen([x, y]) {
  const card = await editor.run(() => document.querySelector("#card").getBoundingClientRect().toJSON());
  return { x: card.x + (card.width * x) / 60, y: card.y + (card.height * y) / 36 };
}

// The first and last place of each clip on the track, once the page has caught up.
function strokes() {
  return editor.run(async () => {
    for (const _ of [1, 2]) await new Promise(requestAnimationFrame);
    return [...document.querySelectorAll(".thumbnail .part")].map((path) => {
      const numbers = path.getAttribute("d").match(/\d+/g).map((number) => Math.round(number / 100));
      return `${numbers.slice(0, 2)} to ${numbers.slice(-2)}`;
    });
  });
}

async function touch(type, ...places) {
  await editor.call("Input.dispatchTouchEvent", { type, touchPoints: await Promise.all(places.map(onScreen)) });
}

async function point(pointerType, type, place, isDown = type !== "mouseReleased") {
  const button = isDown || type === "mouseReleased" ? "left" : "none";
  await editor.call("Input.dispatchMouseEvent", { pointerType, type, button, buttons: Number(isDown), ...(await onScreen(place)) });
}

async function draw(pointerType, from, to) {
  await point(pointerType, "mousePressed", from);
  await point(pointerType, "mouseMoved", to);
  await point(pointerType, "mouseReleased", to);
}
