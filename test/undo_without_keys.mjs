#!/usr/bin/env node
// The browser's own Undo command, as in its menus, does what the keys do. So do the keys of a Korean
// layout. A page test can send neither.
import assert from "node:assert/strict";
import { withPage } from "./browser.mjs";

await withPage(async (page) => {
  await page.click("Dancers");
  for (const undo of [{ key: "F13", commands: ["undo"] }, { key: "ㅋ", code: "KeyZ", modifiers: 2 }]) {
    await page.enter("Head count", 9);
    await page.type("Head count", 5);
    for (const count of [9, 11]) {
      await page.send("Input.dispatchKeyEvent", { type: "rawKeyDown", ...undo });
      await page.drawn();
      assert.equal(await page.run(() => document.activeElement.value), `${count}`);
      assert.equal((await page.texts(".tape .name")).length, count);
    }

    assert.deepEqual((await page.texts(".tape .name")).slice(9), ["Bora", "Eunji"]);
  }
});
