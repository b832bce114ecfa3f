#!/usr/bin/env node
// Saves cards from the built page, plays each file in Chromium, and judges what a guest would see.
import assert from "node:assert/strict";
import { readFileSync, writeFileSync } from "node:fs";
import { join } from "node:path";
import { pathToFileURL } from "node:url";
import { site, until } from "./helpers/built_site.mjs";
import { withChromium } from "./helpers/chromium.mjs";
import { openEditor } from "./helpers/editor.mjs";
import { trials } from "./helpers/trials.mjs";

const restSeconds = 3;
const framesToSample = 40;

// Files are saved from the `editor` into the `folder`, played for the `guest`, and read by the `judge`.
let chromium, folder, editor, guest, judge;

await withChromium(async (...given) => {
  [chromium, folder] = given;
  editor = await openEditor(chromium);
  guest = await chromium.openWindow(1200, 720);
  judge = await chromium.openWindow(100, 100);
  await chromium.call("Browser.setDownloadBehavior", { behavior: "allow", downloadPath: folder, eventsEnabled: true });
  await judge.visit(`${site}/blank.html`);
  for (const trial of trials) await saveAndPlay(trial);
});

async function saveAndPlay({ name, card, repeats, start = card, buttons = [] }) {
  await judge.run(async (card) => {
    window.judge = new (await import("/judge.mjs")).Judge(card);
  }, card);
  await editor.store(start);
  await editor.load(start);
  for (const label of buttons) await editor.press(label);
  const clock = await editor.run(() => document.querySelector(".clock").textContent);
  const seconds = parseFloat(clock.split("/")[1]);

  const gifFile = readFileSync(await save("GIF", name, "gif", repeats), "base64");
  const gif = await judge.run((file) => window.judge.readGif(file), gifFile);
  checkWriting(`${name}.gif`, gif.frames, card);
  assert.equal(gif.repeats, repeats);
  assert(Math.abs(gif.frames.at(-1).time - seconds) <= 0.035, `${name}.gif has the wrong length`);

  for (const [format, extension] of [["SVG picture", "svg"], ["Web page", "html"]]) {
    const file = `${name}.${extension}`;
    await guest.visit(pathToFileURL(await save(format, name, extension, repeats)));

    // The clock is rounded to a hundredth.
    const end = seconds + 0.01;
    const times = [...Array.from({ length: framesToSample + 1 }, (_, i) => (end * i) / framesToSample), end + restSeconds - 0.02];
    const frames = await framesAt(repeats ? times : [...times, end + restSeconds, 1000]);
    checkWriting(file, frames, card);
    checkInStep(file, frames, gif.frames);
    if (repeats) {
      const again = times.filter((_, i) => i % 2 === 0).map((time) => end + restSeconds + time);
      checkWriting(`${file}, the second time`, await framesAt(again), card);
    }
  }

  if (!repeats) await watchOnAWebsite(name, card);
  console.log(`${name}: the GIF, the SVG picture and the web page play as they should`);
}

async function save(format, title, extension, repeats) {
  await editor.run(() => document.querySelector(".top-bar .primary").click());
  await until("the dialog", () => editor.run(() => document.querySelector(".saving form") !== null));
  const download = new Promise((resolve) => {
    chromium.removeAllListeners("Browser.downloadProgress");
    chromium.on("Browser.downloadProgress", ({ params }) => params.state === "inProgress" || resolve());
  });
  await editor.run((format, title, repeats) => {
    const form = document.querySelector(".saving form");
    form.querySelector("[placeholder]").value = title;
    form.querySelector("[placeholder]").dispatchEvent(new InputEvent("input", { bubbles: true }));
    form.querySelector(`[aria-label="${format}"]`).click();
    if (form.querySelector("[role=switch]").checked !== repeats) form.querySelector("[role=switch]").click();
    form.requestSubmit();
  }, format, title, repeats);
  await download;
  await until("the dialog to close", () => editor.run(() => document.querySelector(".saving") === null));
  return join(folder, `${title}.${extension}`);
}

async function frameOnShow() {
  return judge.run((png) => window.judge.readScreenshot(png), await guest.screenshot());
}

async function framesAt(times) {
  const frames = [];
  for (const time of times) {
    await guest.run((time) => {
      document.querySelector("svg").pauseAnimations();
      document.querySelector("svg").setCurrentTime(time);
    }, time);
    frames.push({ time, ...(await frameOnShow()) });
  }
  return frames;
}

// In an <img>, the picture plays by its own clock. Which frames are caught is left to chance.
async function watchOnAWebsite(name, card) {
  const page = join(folder, "website.html");
  writeFileSync(page, `<img src="${name}.svg" width="1200" style="position: fixed; inset: 0">`);
  await guest.visit(pathToFileURL(page));
  await until(`${name}.svg to finish in an <img>`, async () => {
    const frame = await frameOnShow();
    checkFrame(`${name}.svg in an <img>`, frame);
    return frame.done === stepsOf(card);
  });
}

function stepsOf(card) {
  return card.track.strokes.reduce((steps, stroke) => steps + stroke.points.length - 1, 0);
}

function checkFrame(file, frame) {
  assert(frame.stray === 0, `${file} has ink that wasn't drawn: ${JSON.stringify(frame)}`);
  assert(frame.begun <= frame.done + 1, `${file} has ink beyond an unfinished step: ${JSON.stringify(frame)}`);
}

function checkWriting(file, frames, card) {
  for (const frame of frames) checkFrame(file, frame);
  const progress = frames.map((frame) => frame.done);
  assert(frames[0].begun === 0, `${file} doesn't start blank`);
  assert(progress.every((done, i) => done >= (progress[i - 1] ?? 0)), `${file} loses ink: ${progress}`);
  assert(progress.at(-1) === stepsOf(card), `${file} doesn't end with all that was drawn: ${progress}`);

  // A long clip lasts for several frames, so it has to be caught partway.
  let first = 0;
  for (const { from, to } of card.track.clips) {
    const isCaught = frames.some(({ begun, done }) => begun > first + 1 && done < first + to - from);
    assert(isCaught || to - from < 50, `${file} shows a whole clip at once: ${progress}`);
    first += to - from;
  }
}

// The GIF is made by other code, and should have got just as far at each moment.
function checkInStep(file, frames, gifFrames) {
  for (const { time, begun, done } of frames) {
    const before = gifFrames.findLast((frame) => frame.time <= time);
    const after = gifFrames.find((frame) => frame.time > time) ?? before;
    assert(before.begun <= done && begun <= after.done + 1, `${file} is out of step with the GIF at ${time} s`);
  }
}
