#!/usr/bin/env node
// Has the browser refuse to copy the result. A page test can't, since its clipboard always works.
import assert from "node:assert/strict";
import { runInPage } from "./lib/chromium.mjs";

// This runs inside the page, so it can't use anything else in this file.
async function play({ sleep, has, until, click, saveFinishedRun }) {
  navigator.clipboard.writeText = () => Promise.reject(new DOMException("refused", "NotAllowedError"));
  const label = () => document.querySelector(".actions [aria-live]").textContent;

  await until(() => has("button"));
  saveFinishedRun(1);
  await click("Check in");
  await click("See your results");
  await click("Copy result");
  while (label() === "Copy result") await sleep(10);

  // Timers go off in order, so even on a busy machine these fall on each side of the page's own.
  return Promise.all([label(), sleep(1500).then(label), sleep(2500).then(label)]);
}

const labels = await runInPage(process.env.SITE, play, 60_000);
assert.deepEqual(labels, ["Couldn't copy", "Couldn't copy", "Copy result"]);
