#!/usr/bin/env node
// Holds the built page up inside the frames that change the sign, and checks each sign that counts
// against the real times at which those frames went to be painted.
import assert from "node:assert/strict";
import { runInPage } from "./lib/chromium.mjs";

// This runs inside the page, so it can't use anything else in this file.
async function play({ delays, has, saved, isSpoiled, until, beforePaint, click }) {
  function block(ms = 0) {
    const end = performance.now() + ms;
    while (performance.now() < end);
  }

  // Waits for a change, slows its drawing, and gives the time at which it went to be painted.
  async function slowDown(hasChanged, ms) {
    await until(hasChanged);
    await beforePaint();
    block(ms);
    return performance.now();
  }

  const counted = [];

  async function playSign(holdups) {
    document.querySelector(".panel > button").click();
    const on = await slowDown(() => has(".flash"), holdups.lit);
    const off = await slowDown(() => !has(".flash"), holdups.dark);
    const arrow = await slowDown(() => has(".arrow") || isSpoiled(), holdups.arrow);
    await until(() => has(".keypad") || isSpoiled());
    if (isSpoiled()) return;
    const { delay } = saved().waiting.glimpse;
    const seen = { flash: Math.round(off - on), gap: Math.round(arrow - off), delay: delays[delay] };
    counted.push({ holdups: JSON.stringify(holdups), ...seen });
    await click("I saw nothing");
    await until(() => has(".panel > button"));
  }

  await click("Check in");
  await click("Skip warm-up");

  // A page that left every sign out would pass the rest, so this goes on until some count.
  while (counted.length < 2) await playSign({});

  // The first two are too short to hold up the next frame by more than the 25 ms that's allowed.
  for (const holdups of [{ lit: 31 }, { dark: 34 }, { arrow: 60 }]) await playSign(holdups);
  return counted;
}

const counted = await runInPage(process.env.SITE, play, 180_000);
console.table(counted);

// The page rounds each of two times, so these allow 2 ms.
const isWithin = (ms, least, most) => least - 2 <= ms && ms <= most + 2;
for (const { flash, gap, delay } of counted) {
  assert.ok(isWithin(flash, 75, 125), `a flash of ${flash} ms was counted`);
  assert.ok(isWithin(gap, delay - 25, delay + 25), `a gap of ${gap} ms was counted as ${delay}`);
}
