#!/usr/bin/env node
// Holds the built page up inside the frames that change the sign, and checks each sign that counts
// against the real times at which those frames went to be painted.
import assert from "node:assert/strict";
import { runInPage } from "./lib/chromium.mjs";

// This runs inside the page, so it can't use anything else in this file.
async function play({ delays, has, saved, isSpoiled, until, beforePaint, below, click }) {
  function block(ms = 0) {
    const end = performance.now() + ms;
    while (performance.now() < end);
  }

  // Waits for a change, slows the making of it and then the drawing, and gives the time at which it
  // went to be painted.
  async function slowDown(hasChanged, { making, drawing } = {}) {
    await until(hasChanged);
    block(making);
    await beforePaint();
    block(drawing);
    return performance.now();
  }

  const counted = [];

  async function playSign(holdups) {
    document.querySelector(".panel > button").click();
    const on = await slowDown(() => has(".flash"), holdups.lit);
    const off = await slowDown(() => !has(".flash"), holdups.dark);
    const arrow = await slowDown(() => has(".arrow") || isSpoiled(), holdups.arrow);
    await until(() => has(".keypad") || isSpoiled());
    if (isSpoiled()) return;
    const { delay, timing } = saved().waiting.glimpse;
    const seen = { flash: Math.round(off - on), gap: Math.round(arrow - off), delay: delays[delay] };
    counted.push({ holdups: JSON.stringify(holdups).replaceAll('"', ""), ...seen, ...timing });
    await click("I saw nothing");
    await until(() => has(".panel > button"));
  }

  await click("Check in");
  await click("Skip warm-up");

  // A page that left every sign out would pass the rest, so this goes on until some count.
  while (counted.length < 2) await playSign({});

  // The first two are too short to hold up the next frame by more than the 25 ms that's allowed.
  await playSign({ lit: { drawing: 31 } });
  await playSign({ dark: { drawing: 34 } });
  await playSign({ arrow: { drawing: 60 } });

  // Each step of each change gets a short holdup and a long one, and then all six get one at once.
  for (const change of ["lit", "dark", "arrow"]) {
    for (const step of ["making", "drawing"]) {
      for (const least of [5, 25]) await playSign({ [change]: { [step]: least + below(15) } });
    }
  }

  const both = () => ({ making: below(20), drawing: below(10) });
  for (let sign = 0; sign < 4; sign++) await playSign({ lit: both(), dark: both(), arrow: both() });
  return counted;
}

const counted = await runInPage(process.env.SITE, play, 180_000);
console.table(counted);

// The page rounds each of two times, so these allow 2 ms.
const isWithin = (ms, least, most) => least - 2 <= ms && ms <= most + 2;
for (const { flash, gap, delay, least_flash_ms, most_flash_ms, gap_ms } of counted) {
  assert.ok(isWithin(flash, 75, 125), `a flash of ${flash} ms was counted`);
  assert.ok(isWithin(gap, delay - 25, delay + 25), `a gap of ${gap} ms was counted as ${delay}`);
  assert.ok(isWithin(flash, least_flash_ms, most_flash_ms), `a flash of ${flash} ms was mismeasured`);
  assert.ok(isWithin(Math.abs(gap - delay), 0, Math.abs(gap_ms - delay)), `a gap of ${gap} ms was mismeasured`);
}
