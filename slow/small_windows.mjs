#!/usr/bin/env node
// Plays a run and its whole signs on the keypad, in windows that are too small for the sign and the
// keypad at once. It takes minutes, so run it by hand: stet build && slow/small_windows.mjs
import assert from "node:assert/strict";
import { runInPage } from "../test/lib/chromium.mjs";

// This runs inside the page, so it can't use anything else in this file.
async function play({ sleep, has, isSpoiled, until, beforePaint, click, isOnScreen }) {
  const all = (selector) => [...document.querySelectorAll(selector)];
  const text = (selector) => document.querySelector(selector).textContent;
  let offScreen = 0;

  // Scrolls only as far as it takes to reach the button.
  async function reach(button) {
    button.scrollIntoView({ block: "nearest", behavior: "instant" });
    button.focus();
    button.click();
    await sleep(0);
  }

  const key = (label) => all(".keypad button").find((b) => (b.ariaLabel ?? b.textContent).startsWith(label));

  async function readSigns() {
    while (text(".panel > button") !== "See your results") {
      await reach(document.querySelector(".panel > button"));
      await until(() => has(".flash") || isSpoiled());
      await beforePaint();
      const seen = all(".flash .letter").map((it) => isOnScreen(it) ? it.dataset.letter.toUpperCase() : "Gap");
      await until(() => has(".keypad") || isSpoiled());
      if (isSpoiled()) {
        if (text(".message").includes("off the screen")) offScreen++;
        continue;
      }

      while (!has(".keypad.arrived")) await sleep(50);
      for (const arrow of all(".arrow")) {
        const start = 4 * ["top", "middle", "bottom"].indexOf(arrow.dataset.row);
        for (const label of seen.slice(start, start + 4)) await reach(key(label));
      }

      await reach(key("Check"));
    }

    await click("See your results");
  }

  await until(() => has("[aria-label='Pit stop']"));
  await reach(document.querySelector("[aria-label='Pit stop']"));
  await click("Check in");
  await click("Skip warm-up");
  await readSigns();
  await click("Try the whole sign");
  await readSigns();
  return { headline: text("h1"), byRow: text(".by-row"), span: text(".span text"), offScreen };
}

for (const size of [[360, 330], [320, 256], [427, 240], [512, 288]]) {
  const results = await runInPage(process.env.SITE ?? "site/tmp/site", play, 180_000, { size });
  console.log(size.join(" by "), results);
  assert.deepEqual(results, {
    headline: "You had 12.0 letters as the sign went dark, and 12.0 a second later.",
    byRow: "By row: top 16 of 16, middle 16 of 16, bottom 16 of 16.",
    span: "Span 12.0",
    offScreen: 0,
  });
}
