#!/usr/bin/env node
// Draws on the built page in ways that the page tests can't, and checks that the card has just what
// was drawn.
import assert from "node:assert/strict";
import { mkdtempSync, rmSync } from "node:fs";
import { tmpdir } from "node:os";
import { join } from "node:path";
import { setTimeout as sleep } from "node:timers/promises";
import { site, until } from "./playing/built_site.mjs";
import { Chromium, findChromium } from "./playing/chromium.mjs";

const profile = mkdtempSync(join(tmpdir(), "inkling-"));
let chromium, editor;

try {
  await startBrowser();
  await drawWithPalmDown();
  await liftUnheard();
  await arrangeWithPalmDown();
  await crash();
} finally {
  await chromium.close();
  rmSync(profile, { recursive: true, maxRetries: 10 });
}

async function drawWithPalmDown() {
  const steps = {
    "palm lands": () => touch("touchStart", [45, 30]),
    "palm slides": () => touch("touchMove", [42, 28]),
    "palm lifts": () => touch("touchEnd"),
    "palm is canceled": () => touch("touchCancel"),
    "stylus lands": () => point("pen", "mousePressed", [10, 10]),
    "stylus moves": () => point("pen", "mouseMoved", [20, 10]),
    "stylus lifts": () => point("pen", "mouseReleased", [20, 10]),
  };
  for (const leaving of ["palm lifts", "palm is canceled"]) {
    // In the first order and the last, one has left before the other lands.
    const orders = interleavings(["palm lands", "palm slides", leaving], ["stylus lands", "stylus moves", "stylus lifts"]);
    for (const order of orders.slice(1, -1)) {
      await clearCard();
      for (const step of order) await steps[step]();
      assert.deepEqual(await strokes(), ["10,10 to 20,10"], `wrong ink after: ${order.join(", ")}`);
    }
  }
  console.log("a stylus writes while a palm rests on the card");
}

function interleavings(a, b) {
  if (a.length === 0 || b.length === 0) return [[...a, ...b]];
  return [
    ...interleavings(a.slice(1), b).map((rest) => [a[0], ...rest]),
    ...interleavings(a, b.slice(1)).map((rest) => [b[0], ...rest]),
  ];
}

// A menu or another window can take the lift, and the page next hears of a pointer that's up.
async function liftUnheard() {
  for (const pointer of ["mouse", "pen"]) {
    for (const hasMoved of [true, false]) {
      for (const hovering of [[], [[40, 30]], [[70, 30], [40, 30], [30, 20]]]) {
        await clearCard();
        await point(pointer, "mousePressed", [10, 10]);
        if (hasMoved) await point(pointer, "mouseMoved", [20, 10]);
        for (const place of hovering) await point(pointer, "mouseMoved", place, false);
        await point(pointer, "mousePressed", [50, 10]);
        await point(pointer, "mouseReleased", [50, 10]);
        const drawn = [...(hasMoved ? ["10,10 to 20,10"] : []), "50,10 to 50,10"];
        assert.deepEqual(await strokes(), drawn, `wrong ink after ${JSON.stringify({ pointer, hasMoved, hovering })}`);
      }
    }
  }
  console.log("a pointer that's up draws nothing");
}

async function arrangeWithPalmDown() {
  await clearCard();
  await point("mouse", "mousePressed", [10, 10]);
  await point("mouse", "mouseReleased", [20, 10]);
  await strokes();
  await editor.press("Arrange");
  await touch("touchStart", [45, 30]);
  await point("pen", "mousePressed", [15, 10]);
  await touch("touchMove", [42, 28]);
  await point("pen", "mouseMoved", [25, 20]);
  await touch("touchEnd");
  await point("pen", "mouseReleased", [25, 20]);
  assert.deepEqual(await strokes(), ["20,20 to 30,20"], "a palm spoiled a drag");

  await point("mouse", "mousePressed", [25, 20]);
  await point("mouse", "mouseMoved", [35, 20]);
  await point("mouse", "mouseMoved", [45, 30], false);
  await point("mouse", "mousePressed", [50, 5]);
  await point("mouse", "mouseReleased", [50, 5]);
  assert.deepEqual(await strokes(), ["20,20 to 30,20"], "a drag went on after a lift that wasn't heard");
  console.log("a stylus arranges while a palm rests on the card, and a pointer that's up moves nothing");
}

async function crash() {
  await clearCard();
  await point("mouse", "mousePressed", [10, 20]);
  await point("mouse", "mouseReleased", [30, 20]);

  // A save may take a moment, but not the minute that a browser allows itself.
  await sleep(3000);
  await chromium.kill();
  await startBrowser();
  await until("the card to come back", async () => (await strokes()).join() === "10,20 to 30,20");
  console.log("the card outlasts a crash");
}

async function startBrowser() {
  chromium = new Chromium(findChromium() ?? assert.fail("this test needs Chromium"), profile);
  editor = await chromium.openWindow(1280, 800);
  await editor.visit(site);
  await until("the editor", () => editor.run(() => document.querySelector("#card") !== null));
}

async function clearCard() {
  await editor.run(() => [...document.querySelectorAll(".toolbar button")].find((button) => /Start|Clear/.test(button.textContent))?.click());
  await until("a blank card", async () => (await strokes()).length === 0);
}

// Places are in hundreds of the card's units.
async function onScreen([x, y]) {
  const card = await editor.run(() => document.querySelector("#card").getBoundingClientRect().toJSON());
  return { x: card.x + (card.width * x) / 60, y: card.y + (card.height * y) / 36 };
}

// The first and last place of each clip on the track, once the page has caught up.
function strokes() {
  return editor.run(async () => {
    for (const _ of [1, 2]) await new Promise(requestAnimationFrame);
    return [...document.querySelectorAll(".thumbnail .part")].map((path) => {
      const numbers = path.getAttribute("d").match(/\d+/g).map((number) => Math.round(number / 100));
      return `${numbers.slice(0, 2)} to ${numbers.slice(-2)}`;
    });
  });
}

async function touch(type, ...places) {
  await editor.call("Input.dispatchTouchEvent", { type, touchPoints: await Promise.all(places.map(onScreen)) });
}

async function point(pointerType, type, place, isDown = type !== "mouseReleased") {
  const button = isDown || type === "mouseReleased" ? "left" : "none";
  await editor.call("Input.dispatchMouseEvent", { pointerType, type, button, buttons: Number(isDown), ...(await onScreen(place)) });
}
