#!/usr/bin/env node
// With 40 branches of 100 wires, selecting a branch or changing a setting takes under a second.
// Packing them all takes several, so this fails if any step does that. The pick leaves room for 300
// spares, which are packed too. Pass 500 to time the largest.
import assert from "node:assert/strict";
import { keepChain } from "./support/chain.mjs";
import { withChromium } from "./support/chromium.mjs";

const wires = Number(process.argv[2] ?? 100);

// Five wires run the whole of the chain, and no two bundles are alike.
const chain = Array.from({ length: 40 }, (_, index) => {
  const id = index + 1;
  const rows = [[wires - 35, 1, id], [20, 1.6, id], [10, (150 + id) / 100, id]];
  return id === 1 ? [...rows, [5, 2.5, 40]] : rows;
});

// Clicks a control, or enters text in it, and returns how long the page takes to show the result.
async function timeStep(selector, text) {
  const [control, start] = [document.querySelector(selector), performance.now()];
  if (text === undefined) {
    control.click();
  } else {
    control.focus();
    control.value = text;
    for (const kind of ["input", "change"]) control.dispatchEvent(new Event(kind, { bubbles: true }));
    control.blur();
  }

  await new Promise((resolve) => requestAnimationFrame(() => setTimeout(resolve)));
  return Math.round(performance.now() - start);
}

const steps = [
  ["select a branch", "#branch-40"],
  ["pick a sleeve", "#sleeve select", "8"],
  ["change the fill limit", "#sleeve .settings input", "30"],
  ["change the length", "#tape input", "900"],
  ["switch off the grommet", "#grommet [role=switch]"],
  ["rename it", "#branch-name", "Tail"],
  ["change a shared sleeve", "#sleeve-list td.numeric input", "35"],
  ["undo", ".toolbar button"],
  ["select the trunk", "#branch-1"],
];

await withChromium(async ({ run, visit }) => {
  await visit("index.html");
  await run(timeStep, "#branch-name", "Trunk");
  await run(keepChain, chain, [{ id: 8, name: "CT-40", bore: 40, wall: 2 }]);
  const start = Date.now();
  await visit("index.html");
  console.log(`open: ${Date.now() - start} ms`);

  for (const [name, ...step] of steps) {
    const before = await run(() => document.body.innerText);
    const time = await run(timeStep, ...step);
    console.log(`${name}: ${time} ms`);
    assert.ok((await run(() => document.body.innerText)) !== before, `${name} changed nothing`);
    assert.equal(await run(() => document.querySelectorAll(".wire").length), wires);
    assert.ok(time < 1000, `${name} took ${time} ms`);
  }
});
