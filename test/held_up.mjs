#!/usr/bin/env node
// Holds the built page up on the real clock. The frame that follows a holdup can carry a time from
// before it, which never happens in a page test.
import assert from "node:assert/strict";
import { runInPage } from "./lib/chromium.mjs";

// This runs inside the page, so it can't use anything else in this file.
async function play() {
  const sleep = (ms) => new Promise((resolve) => setTimeout(resolve, ms));
  const has = (selector) => document.querySelector(selector) !== null;
  const button = (label) => [...document.querySelectorAll("button")].find((b) => b.textContent === label);
  const saved = () => JSON.parse(localStorage.getItem("run"));
  const isSpoiled = () => document.body.textContent.includes("That one doesn't count");
  const isOver = () => has(".arrow") || isSpoiled();

  // Gives the time of the change to the page that makes the condition true.
  const until = (condition) => new Promise((resolve) => {
    const observer = new MutationObserver(check);
    function check() {
      if (!condition()) return;
      observer.disconnect();
      resolve(performance.now());
    }
    observer.observe(document, { childList: true, subtree: true });
    check();
  });

  async function click(label) {
    await until(() => button(label));
    button(label).click();
    await sleep(0);
  }

  // Blocks the page from one time to another, unless it has already moved on.
  async function holdUp(from, to, hasMovedOn) {
    await sleep(from - performance.now());
    if (hasMovedOn()) return false;
    while (performance.now() < to);
    return true;
  }

  // Each of these says whether it brought about what it's named for, since a busy machine can miss
  // its moment. The holdups end 3 ms past the limits.
  const scenes = {
    async longFlash(lit) {
      return await holdUp(lit + 70, lit + 128, () => !has(".flash"));
    },

    // Nothing tells which delay this is, so each is held up in turn.
    async lateArrow() {
      const dark = await until(() => !has(".flash"));
      const held = [];
      for (const [name, ms] of Object.entries({ instant: 50, short: 200, medium: 500, long: 1000 })) {
        if (await holdUp(dark + ms - 30, dark + ms + 28, isOver)) held.push(name);
      }
      await until(isOver);
      return isSpoiled() || held.includes(saved().waiting.glimpse.delay);
    },

    // A page that left every sign out would pass the other two.
    async counted() {
      await until(isOver);
      return has(".arrow");
    },
  };

  await click("Check in");
  await click("Skip warm-up");
  const arrows = {};
  for (const [name, scene] of Object.entries(scenes)) {
    arrows[name] = [];
    while (arrows[name].length < 4) {
      document.querySelector(".panel > button").click();
      const wasStaged = await scene(await until(() => has(".flash")));
      await until(isOver);
      if (wasStaged) arrows[name].push(has(".arrow"));
      if (has(".arrow")) await click("I saw nothing");
      await until(() => has(".panel > button"));
    }
  }

  return { arrows, run: saved() };
}

const { arrows, run } = await runInPage(process.env.SITE, play, 180_000);
console.log(arrows, run.trials.map((trial) => trial.question.glimpse.timing));
assert.deepEqual(arrows.longFlash, [false, false, false, false], "a flash of 128 ms got an arrow");
assert.deepEqual(arrows.lateArrow, [false, false, false, false], "an arrow came 28 ms late");
assert.ok(run.left_out >= 8 && run.trials.length >= 4, "the saved run has the wrong counts");
