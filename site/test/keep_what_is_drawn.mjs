#!/usr/bin/env node
// Draws on the built page in ways that the page tests can't, and checks that the card has just what
// was drawn.
import assert from "node:assert/strict";
import { setTimeout as sleep } from "node:timers/promises";
import { until } from "./helpers/built_site.mjs";
import { withChromium } from "./helpers/chromium.mjs";
import { openEditor } from "./helpers/editor.mjs";

await withChromium(async (chromium) => {
  const editor = await openEditor(chromium);
  await editor.load();
  await drawWithPalmDown(editor);
  await liftUnheard(editor);
  await arrangeWithPalmDown(editor);
  await crash(editor, chromium);
});

async function drawWithPalmDown(editor) {
  const steps = {
    "palm lands": () => editor.point("touch", "press", [4500, 3000]),
    "palm slides": () => editor.point("touch", "move", [4200, 2800]),
    "palm lifts": () => editor.point("touch", "lift"),
    "palm is canceled": () => editor.point("touch", "cancel"),
    "stylus lands": () => editor.point("pen", "press", [1000, 1000]),
    "stylus moves": () => editor.point("pen", "move", [2000, 1000]),
    "stylus lifts": () => editor.point("pen", "lift", [2000, 1000]),
  };
  for (const leaving of ["palm lifts", "palm is canceled"]) {
    // In the first order and the last, one has left before the other lands.
    const orders = interleavings(["palm lands", "palm slides", leaving], ["stylus lands", "stylus moves", "stylus lifts"]);
    for (const order of orders.slice(1, -1)) {
      await clearCard(editor);
      for (const step of order) await steps[step]();
      assert.deepEqual(await strokes(editor), ["10,10 to 20,10"], `wrong ink after: ${order.join(", ")}`);
    }
  }
  console.log("a stylus writes while a palm rests on the card");
}

function interleavings(a, b) {
  if (a.length === 0 || b.length === 0) return [[...a, ...b]];
  return [
    ...interleavings(a.slice(1), b).map((rest) => [a[0], ...rest]),
    ...interleavings(a, b.slice(1)).map((rest) => [b[0], ...rest]),
  ];
}

// A menu or another window can take the lift, and the page next hears of a pointer that's up.
async function liftUnheard(editor) {
  for (const pointer of ["mouse", "pen"]) {
    for (const hasMoved of [true, false]) {
      for (const hovering of [[], [[4000, 3000]], [[7000, 3000], [4000, 3000], [3000, 2000]]]) {
        await clearCard(editor);
        await editor.point(pointer, "press", [1000, 1000]);
        if (hasMoved) await editor.point(pointer, "move", [2000, 1000]);
        for (const place of hovering) await editor.point(pointer, "hover", place);
        await editor.point(pointer, "press", [5000, 1000]);
        await editor.point(pointer, "lift", [5000, 1000]);
        const drawn = [...(hasMoved ? ["10,10 to 20,10"] : []), "50,10 to 50,10"];
        assert.deepEqual(await strokes(editor), drawn, `wrong ink after ${JSON.stringify({ pointer, hasMoved, hovering })}`);
      }
    }
  }
  console.log("a pointer that's up draws nothing");
}

async function arrangeWithPalmDown(editor) {
  await clearCard(editor);
  await editor.point("mouse", "press", [1000, 1000]);
  await editor.point("mouse", "lift", [2000, 1000]);
  await editor.catchUp();
  await editor.press("Arrange");
  await editor.point("touch", "press", [4500, 3000]);
  await editor.point("pen", "press", [1500, 1000]);
  await editor.point("touch", "move", [4200, 2800]);
  await editor.point("pen", "move", [2500, 2000]);
  await editor.point("touch", "lift");
  await editor.point("pen", "lift", [2500, 2000]);
  assert.deepEqual(await strokes(editor), ["20,20 to 30,20"], "a palm spoiled a drag");

  await editor.point("mouse", "press", [2500, 2000]);
  await editor.point("mouse", "move", [3500, 2000]);
  await editor.point("mouse", "hover", [4500, 3000]);
  await editor.point("mouse", "press", [5000, 500]);
  await editor.point("mouse", "lift", [5000, 500]);
  assert.deepEqual(await strokes(editor), ["20,20 to 30,20"], "a drag went on after a lift that wasn't heard");
  console.log("a stylus arranges while a palm rests on the card, and a pointer that's up moves nothing");
}

async function crash(editor, chromium) {
  await clearCard(editor);
  await editor.point("mouse", "press", [1000, 2000]);
  await editor.point("mouse", "lift", [3000, 2000]);

  // A save may take a moment, but not the minute that a browser allows itself.
  await sleep(3000);
  await chromium.crashAndRestart();
  const reopened = await openEditor(chromium);
  await reopened.load();
  await until("the card to come back", async () => (await strokes(reopened)).join() === "10,20 to 30,20");
  console.log("the card outlasts a crash");
}

async function clearCard(editor) {
  await editor.run(() => [...document.querySelectorAll(".toolbar button")].find((button) => /Start|Clear/.test(button.textContent))?.click());
  await until("a blank card", async () => (await strokes(editor)).length === 0);
}

// The first and last place of each clip, in hundreds of units, once the page has caught up.
async function strokes(editor) {
  await editor.catchUp();
  const rounded = (place) => place.map((number) => Math.round(number / 100));
  return (await editor.ink()).map((places) => `${rounded(places[0])} to ${rounded(places.at(-1))}`);
}
