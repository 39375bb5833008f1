#!/usr/bin/env node
// A harness counts as being in a file once it's saved, so the browser has to write one, whatever the
// trunk is called.
import assert from "node:assert/strict";
import fs from "node:fs";
import os from "node:os";
import path from "node:path";
import { setTimeout as sleep } from "node:timers/promises";
import { withChromium } from "./support/chromium.mjs";

function saveAs(value) {
  const field = Object.assign(document.querySelector("#branch-name"), { value });
  for (const kind of ["input", "change"]) field.dispatchEvent(new Event(kind, { bubbles: true }));
  [...document.querySelectorAll(".toolbar button")].find((it) => it.innerText === "Save file").click();
}

const downloadPath = fs.mkdtempSync(path.join(os.tmpdir(), "downloads-"));
const saved = () => fs.readdirSync(downloadPath).filter((file) => file.endsWith(".json"));
try {
  await withChromium(async ({ send, run, visit }) => {
    await visit("index.html");
    await send("Page.setDownloadBehavior", { behavior: "allow", downloadPath });
    for (const name of ["Trunk", "W".repeat(300), "ñ".repeat(300), "a/b:".repeat(100)]) {
      await run(saveAs, name);
      for (let tries = 0; saved().length === 0 && tries < 200; tries++) await sleep(50);
      assert.equal(saved().length, 1, `no file was saved for ${name}`);

      const file = path.join(downloadPath, saved()[0]);
      assert.equal(JSON.parse(fs.readFileSync(file)).harness.branches[0].name, name);
      fs.rmSync(file);
    }
  });
} finally {
  fs.rmSync(downloadPath, { recursive: true });
}
