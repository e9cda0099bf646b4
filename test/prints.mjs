#!/usr/bin/env node
// Print gives one sheet, with the marks that the search ends on. A page test can't see a printout.
import assert from "node:assert/strict";
import { withPage } from "./browser.mjs";

// Takes the printer's place, and keeps what each sheet said.
function catchSheets(page) {
  return page.run(() => {
    const texts = (css) => [...document.querySelectorAll(css)].map((it) => it.textContent);
    window.sheets = [];
    window.print = () => window.sheets.push({
      verdict: [...texts(".verdict h2"), ...texts(".verdict dd").slice(0, 2)].join(", "),
      stage: texts(".stage-size .measure")[0],
      names: texts(".tape .name"),
      marks: texts(".tape td .measure"),
    });
  });
}

async function sheetsPrinted(page) {
  await page.searchEnded();
  await page.run(() => new Promise((done) => setTimeout(done, 500)));
  return page.run(() => window.sheets);
}

const print = ".toolbar button:last-child";

// Presses some buttons straight from a field, and returns all that's printed by the search's end.
async function typeAndPress(page, label, text, buttons) {
  await catchSheets(page);
  await page.type(label, text);
  for (const button of buttons) await page.pressOn(button);
  return sheetsPrinted(page);
}

await withPage(async (page) => {
  // So that the search outlasts the click on any machine.
  await page.send("Emulation.setCPUThrottlingRate", { rate: 4 });
  await page.enter("Stage width", 700);
  await page.click("Cameras");
  const afterNumber = await typeAndPress(page, "Camera C sideways", 290, [print]);
  await page.click("Dancers");
  const afterName = await typeAndPress(page, "Name on mark 1", "Yoona", [print]);

  for (const [sheets, name] of [[afterNumber, "Yuna"], [afterName, "Yoona"]]) {
    assert.deepEqual(sheets.map((it) => it.verdict), ["Clear from every camera, 127 cm, 60 cm"]);
    assert.equal(sheets[0].names[0], name);
    assert.deepEqual(sheets[0].marks.slice(20), ["329 cm stage left", "65 cm downstage"]);
  }

  // Nothing on the map is clear for these thirty, and their search outlasts a second press.
  await page.send("Emulation.setCPUThrottlingRate", { rate: 1 });
  await page.enter("Head count", 30);
  await page.click("Formation");
  await page.enter("Number of rows", 4);
  await page.enter("Room for error", 30);
  await page.enter("Stage depth", 3000);
  assert.equal((await typeAndPress(page, "Stage width", 3000, [print, print])).length, 1);
  assert.deepEqual(await typeAndPress(page, "Stage width", 2900, [print, ".toast button"]), []);
});

// An undo while Print is waiting gets one sheet, for the setup that the undo brings back.
await withPage(async (page) => {
  // So that the search outlasts both the click and the keys.
  await page.send("Emulation.setCPUThrottlingRate", { rate: 8 });
  await catchSheets(page);
  await page.click("Cameras");
  await page.enter("Camera C sideways", 290);
  await page.click("Formation");
  await page.type("Stage width", 700);
  await page.pressOn(print);
  assert.match((await page.texts(".toast")).join(), /Print is waiting/);
  await page.send("Input.dispatchKeyEvent", { type: "rawKeyDown", key: "z", code: "KeyZ", modifiers: 2 });

  const sheets = await sheetsPrinted(page);
  assert.deepEqual(sheets.map((it) => it.verdict), ["Clear from every camera, 130 cm, 60 cm"]);
  assert.equal(sheets[0].stage, "1000 × 600 cm");
  assert.equal(sheets[0].names[10], "Eunji");
  assert.deepEqual(sheets[0].marks.slice(20), ["336 cm stage left", "67 cm downstage"]);
});
