#!/usr/bin/env node
// Plays the built page on the real clock, for what a page test can't show. Each step of a page test
// runs extra frames, so it can't count them, and none of its frames runs later than its own time.
import assert from "node:assert/strict";
import { runInPage } from "./lib/chromium.mjs";

// This runs inside the page, so it can't use anything else in this file.
async function play({ delays, sleep, has, saved, isSpoiled, until, untilPainting, click }) {
  const isOver = () => has(".arrow") || isSpoiled();
  const isSettled = () => has(".keypad") || isSpoiled();

  // Blocks the page from one time to another, unless it has already moved on.
  async function holdUp(from, to, hasMovedOn) {
    await sleep(from - performance.now());
    if (hasMovedOn()) return false;
    while (performance.now() < to);
    return true;
  }

  function isFullyLit(element) {
    if (!element.checkVisibility({ visibilityProperty: true })) return false;
    for (; element; element = element.parentElement) {
      if (getComputedStyle(element).opacity !== "1") return false;
    }
    return true;
  }

  const countFullyLit = (selector) => [...document.querySelectorAll(selector)].filter(isFullyLit).length;
  const watched = [];

  // Each of these says whether it brought about what it's named for, since a busy machine can miss
  // its moment. The first two holdups end 3 ms past the limits.
  const scenes = {
    async longFlash(lit) {
      return await holdUp(lit + 70, lit + 128, () => !has(".flash"));
    },

    // Nothing tells which delay this is, so each is held up in turn.
    async lateArrow() {
      const dark = await untilPainting(() => !has(".flash"));
      const held = [];
      for (const [name, ms] of Object.entries(delays)) {
        if (await holdUp(dark + ms - 30, dark + ms + 28, isOver)) held.push(name);
      }
      await until(isSettled);
      return isSpoiled() || held.includes(saved().waiting.glimpse.delay);
    },

    // The letters are in the page for long enough, but are painted late.
    async slowToLight(lit) {
      while (performance.now() < lit + 90);
      return true;
    },

    // A page that left every sign out would pass the others, so this goes on until some count.
    async counted(lit) {
      const letters = countFullyLit(".flash .core");
      const dark = await untilPainting(() => !has(".flash"));
      const arrow = await untilPainting(isOver);
      const arrows = countFullyLit(".arrow .core"), isAlone = !has(".keypad") && !saved().waiting;
      const pointedTo = document.querySelector(".arrow")?.dataset.row;
      await until(isSettled);
      if (isSpoiled()) return false;
      const seen = { flash: Math.round(dark - lit), gap: Math.round(arrow - dark), letters, arrows, isAlone };
      const { row, glimpse: { delay, timing } } = saved().waiting;
      watched.push({ ...seen, pointedTo, row, delay: delays[delay], ...timing });
      return true;
    },
  };

  await click("Check in");
  await click("Skip warm-up");
  const arrows = {};
  for (const [name, scene] of Object.entries(scenes)) {
    arrows[name] = [];
    while (arrows[name].length < 4) {
      document.querySelector(".panel > button").click();
      const wasStaged = await scene(await untilPainting(() => has(".flash")));
      await until(isOver);
      if (wasStaged) arrows[name].push(has(".arrow"));
      await until(isSettled);
      if (has(".arrow")) await click("I saw nothing");
      await until(() => has(".panel > button"));
    }
  }

  return { arrows, watched, run: saved() };
}

const { arrows, watched, run } = await runInPage(process.env.SITE, play, 180_000);
console.table(watched);
assert.deepEqual(arrows.longFlash, [false, false, false, false], "a flash of 128 ms got an arrow");
assert.deepEqual(arrows.lateArrow, [false, false, false, false], "an arrow came 28 ms late");
assert.deepEqual(arrows.slowToLight, [false, false, false, false], "a sign lit 90 ms late got an arrow");
assert.ok(run.left_out >= 12 && run.trials.length >= 4, "the saved run has the wrong counts");

// Each of two times can round either way, so these allow 2 ms.
for (const { flash, gap, delay, least_flash_ms, most_flash_ms, gap_ms } of watched) {
  assert.ok(least_flash_ms - 2 <= flash && flash <= most_flash_ms + 2, "a flash isn't what was measured");
  assert.ok(Math.abs(gap - delay) <= Math.abs(gap_ms - delay) + 2, "a gap isn't what was measured");
}

for (const { letters, arrows, isAlone, pointedTo, row } of watched) {
  assert.deepEqual([letters, arrows], [12, 1], "something isn't fully lit in its first frame");
  assert.ok(isAlone, "the arrow's frame had other work to do");
  assert.equal(pointedTo, row, "the arrow first pointed to another row");
}
