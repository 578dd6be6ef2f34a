#!/usr/bin/env node
// Checks that every button that can be pressed can be seen and read. A page test can't, since it
// sees neither colors nor the start of an animation.
import assert from "node:assert/strict";
import { runInPage } from "./lib/chromium.mjs";

// This runs inside the page, so it can't use anything else in this file.
async function play({ sleep, has, until, click }) {
  const pen = new OffscreenCanvas(1, 1).getContext("2d", { willReadFrequently: true });

  // Paints the colors one over another, and gives the result's luminance as WCAG defines it.
  function luminance(colors) {
    for (const color of colors) {
      pen.fillStyle = color;
      pen.fillRect(0, 0, 1, 1);
    }

    const [red, green, blue] = [...pen.getImageData(0, 0, 1, 1).data]
      .map((level) => level <= 10 ? level / 255 / 12.92 : ((level / 255 + 0.055) / 1.055) ** 2.4);
    return 0.2126 * red + 0.7152 * green + 0.0722 * blue;
  }

  const backgrounds = (element) =>
    element ? [...backgrounds(element.parentElement), getComputedStyle(element).backgroundColor] : ["white"];

  function contrast(button) {
    const behind = backgrounds(button);
    const levels = [luminance(behind), luminance([...behind, getComputedStyle(button).color])];
    return (Math.max(...levels) + 0.05) / (Math.min(...levels) + 0.05);
  }

  const seen = {};

  function look() {
    for (const button of document.querySelectorAll("button:enabled")) {
      if (!button.checkVisibility({ visibilityProperty: true })) continue;
      const label = button.ariaLabel ?? button.textContent;
      const isShown = button.checkVisibility({ opacityProperty: true });
      seen[label] = Math.min(seen[label] ?? Infinity, isShown ? contrast(button) : 0);
    }
  }

  // With nowhere to save, Stet's own notice shows too.
  Storage.prototype.setItem = () => { throw new DOMException("full", "QuotaExceededError"); };
  await until(() => has("button"));
  look();
  await click("Check in");
  await sleep(1000);
  look();
  document.querySelector(".panel > button").click();
  await until(() => has(".keypad"));
  look();
  await sleep(1500);
  look();
  await click("I saw nothing");
  look();
  return seen;
}

const seen = await runInPage(process.env.SITE, play, 60_000);
for (const label of ["Check in", "Dismiss", "B", "I saw nothing", "Go on"]) {
  assert.ok(label in seen, `"${label}" never showed`);
}

const unreadable = Object.entries(seen).filter(([, contrast]) => contrast < 3);
assert.deepEqual(Object.fromEntries(unreadable), {}, "these could be pressed, but hardly seen");
