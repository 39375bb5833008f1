#!/usr/bin/env node
// The example prints on white, on one sheet, and the screen keeps its dark boards. With a second
// branch, the overview and the parts get a sheet of their own.
import assert from "node:assert/strict";
import { withChromium } from "./support/chromium.mjs";

const [white, navy] = ["rgb(255, 255, 255)", "rgb(20, 32, 46)"];
const papers = { A4: [8.27, 11.69], Letter: [8.5, 11] };

function boardColors() {
  return [...document.querySelectorAll(".board")].map((it) => getComputedStyle(it).backgroundColor);
}

function pickSleeve(value) {
  const choice = Object.assign(document.querySelector("#sleeve select"), { value });
  choice.dispatchEvent(new Event("change", { bubbles: true }));
}

// Lists whatever wastes ink, or would be hard to see on white paper, by WCAG's ratios of contrast.
function inkFaults() {
  const canvas = new OffscreenCanvas(1, 1).getContext("2d", { willReadFrequently: true });
  function contrast(color, opacity = 1) {
    if (!CSS.supports("color", color)) return 1;
    for (const [fillStyle, globalAlpha] of [["white", 1], [color, opacity]]) {
      Object.assign(canvas, { fillStyle, globalAlpha }).fillRect(0, 0, 1, 1);
    }

    const [red, green, blue] = [...canvas.getImageData(0, 0, 1, 1).data].map(
      (level) => ((level / 255 + 0.055) / 1.055) ** 2.4,
    );
    return 1.05 / (0.2126 * red + 0.7152 * green + 0.0722 * blue + 0.05);
  }

  const faults = new Set();
  for (const element of document.querySelectorAll("html, body, body :not(pattern *)")) {
    const { width, height } = element.getBoundingClientRect();
    if (!element.checkVisibility()) continue;

    const style = getComputedStyle(element);
    const isShape = element instanceof SVGGeometryElement;
    const fill = isShape ? contrast(style.fill, style.fillOpacity) : contrast(style.backgroundColor);
    const line = contrast(style.stroke, style.strokeOpacity);
    const hasText = [...element.childNodes].some((node) => node instanceof Text && node.data.trim());
    const text = contrast(element instanceof SVGElement ? style.fill : style.color);

    const name = `${element.localName}.${element.classList}`;
    if (Math.min(width, height) > 100 && fill > 3) faults.add(`${name} is a large dark area`);
    if (hasText && text < 4.5) faults.add(`${name} has faint text`);

    // The strands lie on a wire, and the wires' area lies inside the estimate's outline.
    if (isShape && !element.matches(".strands, .melted") && line < 3) {
      faults.add(`${name} has no dark outline`);
    }
  }

  return [...faults];
}

await withChromium(async ({ send, run, visit }) => {
  async function expectSheets(count, address) {
    for (const [paper, [paperWidth, paperHeight]] of Object.entries(papers)) {
      const { data } = await send("Page.printToPDF", { paperWidth, paperHeight });
      assert.equal(atob(data).match(/\/Type \/Page\b/g).length, count, `${address} on ${paper}`);
    }
  }

  for (const [address, theme] of [["index.html", "light"], ["index.es-MX.html", "dark"]]) {
    const features = [{ name: "prefers-color-scheme", value: theme }];
    await send("Emulation.setEmulatedMedia", { media: "", features });
    await visit(address);
    assert.deepEqual(await run(boardColors), [navy, navy]);

    await expectSheets(1, address);

    await send("Emulation.setEmulatedMedia", { media: "print", features });
    assert.deepEqual(await run(boardColors), [white, white]);
    await run(() => document.querySelector("#spares [role=switch]").click());
    assert.equal(await run(() => document.querySelectorAll(".spare").length), 15);
    assert.deepEqual(await run(inkFaults), []);

    await run(pickSleeve, "6");
    await expectSheets(1, address);

    await run(() => document.querySelector("#overview header button:last-child").click());
    await run(() => document.querySelector("#branch-1").click());
    await expectSheets(2, address);
    assert.equal(await run(() => document.querySelectorAll(".picked").length), 2);
    assert.deepEqual(await run(inkFaults), []);
    await run(() => localStorage.clear());
  }
});
