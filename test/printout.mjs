#!/usr/bin/env node
// The example prints on white, on one sheet, and the screen keeps its dark boards.
import assert from "node:assert/strict";
import { withChromium } from "./support/chromium.mjs";

const [white, navy] = ["rgb(255, 255, 255)", "rgb(20, 32, 46)"];
const papers = { A4: [8.27, 11.69], Letter: [8.5, 11] };

function boardColors() {
  return [...document.querySelectorAll(".board")].map((it) => getComputedStyle(it).backgroundColor);
}

await withChromium(async ({ send, run, visit }) => {
  for (const [address, theme] of [["index.html", "light"], ["index.es-MX.html", "dark"]]) {
    const features = [{ name: "prefers-color-scheme", value: theme }];
    await send("Emulation.setEmulatedMedia", { media: "", features });
    await visit(address);
    assert.deepEqual(await run(boardColors), [navy, navy]);

    for (const [paper, [paperWidth, paperHeight]] of Object.entries(papers)) {
      const { data } = await send("Page.printToPDF", { paperWidth, paperHeight });
      assert.equal(atob(data).match(/\/Type \/Page\b/g).length, 1, `${address} on ${paper}`);
    }

    await send("Emulation.setEmulatedMedia", { media: "print", features });
    assert.deepEqual(await run(boardColors), [white, white]);
  }
});
