#!/usr/bin/env node
// Plays the six whole signs of the longest run on the real clock. A page test can't see what's in
// the arrows' first frame, or hold that frame up.
import assert from "node:assert/strict";
import { runInPage } from "./lib/chromium.mjs";

// This runs inside the page, so it can't use anything else in this file.
async function play({ has, saved, isSpoiled, until, untilPainting, click, saveFinishedRun }) {
  await until(() => has("button"));
  saveFinishedRun(20);
  await click("Check in");
  await click("See your results");
  await click("Try the whole sign");

  const counted = [];
  let spoiled = 0;

  // Returns whether the sign got its arrows, which are held up for this long before they're painted.
  async function playSign(holdup) {
    document.querySelector(".panel > button").click();
    const on = await untilPainting(() => has(".flash"));
    const off = await untilPainting(() => !has(".flash"));
    const due = await untilPainting(() => has(".arrow") || isSpoiled());
    const arrows = document.querySelectorAll(".arrow").length;
    const isAlone = !has(".keypad") && !saved().wholes?.waiting;
    while (performance.now() < due + holdup);
    await until(() => has(".keypad") || isSpoiled());
    if (isSpoiled()) {
      spoiled++;
    } else {
      counted.push({ flash: Math.round(off - on), gap: Math.round(due + holdup - off), arrows, isAlone });
      await click("I saw nothing");
    }

    return arrows > 0;
  }

  while (!await playSign(60));
  while (counted.length < 6) await playSign(0);
  await click("See your results");
  await until(() => has(".comparison"));
  const text = (selector) => document.querySelector(selector).textContent;
  return { counted, spoiled, run: saved(), sentence: text(".comparison"), byRow: text(".by-row") };
}

const { counted, spoiled, run, sentence, byRow } = await runInPage(process.env.SITE, play, 180_000);
console.table(counted);

// The page rounds each of two times, so these allow 2 ms.
for (const { flash, gap, arrows, isAlone } of counted) {
  assert.ok(Math.abs(flash - 100) <= 27, `a flash of ${flash} ms was counted`);
  assert.ok(Math.abs(gap - 50) <= 27, `a gap of ${gap} ms was counted`);
  assert.equal(arrows, 3, "the arrows didn't light together");
  assert.ok(isAlone, "the arrows' frame had other work to do");
}

assert.deepEqual([run.trials.length, run.left_out], [240, 0], "whole signs changed the run's own counts");
assert.deepEqual([run.wholes.trials.length, run.wholes.left_out], [6, spoiled]);
assert.equal(sentence, "You could name 0.0 letters, but had 3.0. That's 3.0 more than you could say.");
assert.equal(byRow, "By row: top 80 of 320, middle 80 of 320, bottom 80 of 320.");
