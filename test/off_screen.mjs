#!/usr/bin/env node
// Lights each kind of sign from anywhere on the page, and scrolls it past each edge of the window at
// a moment that's drawn at random. A page test can't scroll for a single frame, or stay zoomed in.
import assert from "node:assert/strict";
import { runInPage } from "./lib/chromium.mjs";

// These two run inside the page, so they can't use anything else in this file.
async function scrollAbout({ sleep, has, saved, isSpoiled, until, below, click, isOnScreen, saveFinishedRun }) {
  const nextFrame = () => new Promise(requestAnimationFrame).then(() => sleep(0));
  const parts = () => [...document.querySelectorAll(".flash .letter, .unlit")];
  const isOver = () => has(".arrow") || isSpoiled();
  const counts = () => [saved().left_out, saved().wholes?.left_out ?? 0];

  // How far to scroll to put the rows and the arrows' places this many pixels past each edge.
  function scrollsPast(pixels) {
    const boxes = parts().map((part) => part.getBoundingClientRect());
    const least = (side) => Math.min(...boxes.map((box) => box[side]));
    const most = (side) => Math.max(...boxes.map((box) => box[side]));
    return {
      top: [0, least("top") + pixels],
      left: [least("left") + pixels, 0],
      bottom: [0, most("bottom") - visualViewport.height - pixels],
      right: [most("right") - visualViewport.width - pixels, 0],
    };
  }

  async function scrollForOneFrame([x, y]) {
    const home = [scrollX, scrollY];
    scrollBy(x, y);
    await nextFrame();
    scrollTo(...home);
  }

  // Each scene gets the promise of the flash, and says whether it did its scrolling in time.
  const past = (edge) => async (flash) => {
    await flash;
    const scroll = scrollsPast(2)[edge], isInDark = below(2) === 0;
    if (isInDark) await until(() => !has(".flash"));
    await sleep(below(isInDark ? 30 : 90));
    if (isOver()) return false;
    await scrollForOneFrame(scroll);
    return true;
  };

  const scenes = {
    top: past("top"),
    left: past("left"),
    bottom: past("bottom"),
    right: past("right"),

    async beforeFlash() {
      await sleep(200);
      await scrollForOneFrame([0, 200]);
      return !has(".flash");
    },

    async nearEachEdge(flash) {
      await flash;
      for (const scroll of Object.values(scrollsPast(-3))) await scrollForOneFrame(scroll);
      return true;
    },

    async afterArrow() {
      await until(isOver);
      await sleep(0);
      scrollBy(0, 200);
      return true;
    },
  };

  // A sign that's mistimed, or whose scene missed its moment, gives nothing.
  async function playSign(scene) {
    const before = counts();
    scrollTo(below(3 * innerWidth), below(3 * innerHeight));
    document.querySelector(".panel > button").click();
    await until(() => !has(".panel > button"));
    const flash = until(() => has(".flash") || isSpoiled()).then(() => parts().filter(isOnScreen).length);
    const wasStaged = await scene(flash);
    await until(() => has(".keypad") || isSpoiled());
    const isAsked = has(".keypad"), isOff = document.body.textContent.includes("Part of the sign was off the screen.");
    const leftOut = counts().map((count, kind) => count - before[kind]);
    if (wasStaged && (isAsked || isOff)) return { inView: await flash, isAsked, leftOut };
  }

  // An answer would use a sign up, so this goes back to the first screen and begins again.
  const kinds = {
    warmUp: ["Start over", "Forget them", "Check in"],
    oneRow: ["See your results", "Sharpen it with 12 more signs"],
    whole: ["See your results", "Try the whole sign"],
  };

  async function begin(buttons) {
    if (has(".keypad")) await click("I saw nothing");
    if (has(".stage")) await click("Take a break");
    saveFinishedRun(1);
    dispatchEvent(new StorageEvent("storage", { key: "run", storageArea: localStorage }));
    for (const label of buttons) await click(label);
  }

  // This gives the page room to be scrolled every way.
  await until(() => has("button"));
  document.body.style.cssText = "box-sizing: content-box; width: 100vw; padding: 100vh 100vw";

  const played = [];
  for (const [kind, buttons] of Object.entries(kinds)) {
    for (const [name, scene] of Object.entries(scenes)) {
      let outcome;
      while (!outcome) {
        await begin(buttons);
        outcome = await playSign(scene);
      }

      played.push({ kind, scene: name, ...outcome });
    }
  }

  return played;
}

async function playOneSign({ has, isSpoiled, until, click, isOnScreen }) {
  await click("Check in");
  await click("Light the sign");
  await until(() => has(".flash") || isSpoiled());
  const inView = [...document.querySelectorAll(".flash .letter, .unlit")].filter(isOnScreen).length;
  await until(() => has(".keypad") || isSpoiled());
  return { isInView: inView === 15, isAsked: has(".keypad") };
}

const size = [360, 330];
const played = await runInPage(process.env.SITE, scrollAbout, 240_000, { size });
console.table(played);

const ownCount = { warmUp: [0, 0], oneRow: [1, 0], whole: [0, 1] };
for (const { kind, scene, inView, isAsked, leftOut } of played) {
  const wasOff = ["top", "left", "bottom", "right"].includes(scene);
  assert.equal(inView, 15, `${kind}, ${scene}: the letters and the arrows' places weren't all in view at the flash`);
  assert.equal(isAsked, !wasOff, `${kind}, ${scene}: the sign was ${isAsked ? "asked about" : "left out"}`);
  assert.deepEqual(leftOut, wasOff ? ownCount[kind] : [0, 0], `${kind}, ${scene}: the wrong count was left out`);
}

// The rows only just fit at the first of these zooms, and don't at the second.
for (const [pinch, fits] of [[2.6, true], [3, false]]) {
  const outcome = await runInPage(process.env.SITE, playOneSign, 60_000, { size, pinch });
  assert.deepEqual(outcome, { isInView: fits, isAsked: fits }, `zoomed in ${pinch} times`);
}
