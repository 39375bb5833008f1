#!/usr/bin/env node
// A double tap removes one thing, even if the page is busy for a second between its halves, as it is
// when it packs many bundles again. Page tests can't show that, since their clock stands still.
import assert from "node:assert/strict";
import { setTimeout as sleep } from "node:timers/promises";
import { keepChain } from "./support/chain.mjs";
import { withChromium } from "./support/chromium.mjs";

// There are enough branches to fill the overview, so that removing one moves nothing.
const chain = Array.from({ length: 12 }, (_, index) => Array(3).fill([1, 1, index + 1]));

function countThings() {
  const { branches, lists } = JSON.parse(localStorage.getItem("job"));
  const wires = branches.at(-1).wires.length;
  return { branches: branches.length, wires, sleeves: lists.sleeves.length, grommets: lists.grommets.length };
}

// Returns the button's middle, and has the next click keep the page busy.
function aimAt(selector) {
  const button = document.querySelector(selector);
  button.scrollIntoView({ block: "center" });
  const { x, y, width, height } = button.getBoundingClientRect();
  const stall = () => { for (const end = performance.now() + 1000; performance.now() < end; ); };
  window.addEventListener("click", stall, { once: true });
  return { x: x + width / 2, y: y + height / 2 };
}

const buttons = {
  branches: "#overview header button",
  wires: "[aria-label^='Remove wire size']",
  sleeves: "[aria-label^='Remove sleeve']",
  grommets: "[aria-label^='Remove grommet']",
};

await withChromium(async ({ send, run, visit }) => {
  await send("Emulation.setDeviceMetricsOverride", { width: 390, height: 800, deviceScaleFactor: 1, mobile: true });
  await send("Emulation.setTouchEmulationEnabled", { enabled: true });
  await visit("index.html");
  await run(() => document.querySelector("#overview header button:last-child").click());
  await run(keepChain, chain);
  await visit("index.html");
  await run(() => document.querySelector("#branch-12").click());

  // Chromium counts the quicker pair as a double click, and the slower one as two single ones.
  for (const gap of [0.15, 0.45]) {
    for (const [things, selector] of Object.entries(buttons)) {
      await sleep(600);
      const [before, point] = [await run(countThings), await run(aimAt, selector)];
      await sleep(200);

      const [start, sent] = [Date.now() / 1000, []];
      for (const timestamp of [start, start + gap]) {
        sent.push(send("Input.dispatchTouchEvent", { type: "touchStart", touchPoints: [point], timestamp }));
        sent.push(send("Input.dispatchTouchEvent", { type: "touchEnd", touchPoints: [], timestamp: timestamp + 0.02 }));
        await sleep(gap * 1000);
      }

      await Promise.all(sent);
      await run(() => new Promise((resolve) => requestAnimationFrame(() => setTimeout(resolve, 200))));
      assert.equal((await run(countThings))[things], before[things] - 1, `${things}, ${gap} s apart`);
    }
  }
});
