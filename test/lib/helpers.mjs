// What a script needs to play the page. This runs inside the page, so it can't import anything.
export function helpers() {
  const delays = { instant: 50, short: 200, medium: 500, long: 1000 };
  const sleep = (ms) => new Promise((resolve) => setTimeout(resolve, ms));
  const has = (selector) => document.querySelector(selector) !== null;
  const button = (label) => [...document.querySelectorAll("button")].find((b) => b.textContent === label);
  const saved = () => JSON.parse(localStorage.getItem("run"));
  const isSpoiled = () => document.body.textContent.includes("That one doesn't count");

  // Gives the real time of the change to the page that makes the condition true. Whatever awaits this
  // goes on in the same frame, before it's painted.
  const until = (condition) => new Promise((resolve) => {
    const observer = new MutationObserver(check);
    function check() {
      if (!condition()) return;
      observer.disconnect();
      resolve(performance.now());
    }
    observer.observe(document, { childList: true, subtree: true });
    check();
  });

  // Waits until this frame has been laid out, which is the last moment that a script gets before it's
  // painted, and gives the real time.
  const beforePaint = () => new Promise((resolve) => {
    const observer = new ResizeObserver(() => {
      observer.disconnect();
      resolve(performance.now());
    });
    observer.observe(document.documentElement);
  });

  const untilPainting = (condition) => until(condition).then(beforePaint);

  // Gives a number that seems random, and is the same each time that the script is run.
  let seed = 1960;
  const below = (limit) => (seed = seed * 48271 % 2147483647) % limit;

  async function click(label) {
    await until(() => button(label));
    button(label).click();
    await sleep(0);
  }

  function isOnScreen(element) {
    const { left, top, right, bottom } = element.getBoundingClientRect();
    const { offsetLeft, offsetTop, width, height } = visualViewport;
    return left >= offsetLeft && top >= offsetTop && right <= offsetLeft + width && bottom <= offsetTop + height;
  }

  // Saves a finished run, as it was saved before there were whole signs. Each of its signs scores 1.
  function saveFinishedRun(rounds) {
    const sign = { letters: [..."bcdfghjklmnp"] }, answer = { slots: ["b", "h", "n", null] };
    const round = Object.entries(delays).flatMap(([delay, gap_ms]) => {
      const glimpse = { sign, delay, timing: { least_flash_ms: 90, most_flash_ms: 100, gap_ms } };
      return ["top", "middle", "bottom"].map((row) => ({ question: { glimpse, row }, answer }));
    });
    localStorage.setItem("run", JSON.stringify({ rounds, trials: Array(rounds).fill(round).flat(), left_out: 0 }));
  }

  return {
    delays, sleep, has, saved, isSpoiled, until, beforePaint, untilPainting, below, click, isOnScreen, saveFinishedRun,
  };
}
