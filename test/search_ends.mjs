#!/usr/bin/env node
// The page runs the search to its end, however many bursts that takes.
import assert from "node:assert/strict";
import { withPage } from "./browser.mjs";

await withPage(async (page) => {
  // So that one burst is too few on any machine.
  await page.send("Emulation.setCPUThrottlingRate", { rate: 4 });
  await page.enter("Stage width", 700);
  await page.click("Cameras");
  await page.enter("Camera C sideways", 290);
  await page.searchEnded();
  assert.deepEqual(await page.texts(".verdict h2"), ["Clear from every camera"]);
  assert.deepEqual((await page.texts(".verdict dd")).slice(0, 2), ["127 cm", "60 cm"]);
});
