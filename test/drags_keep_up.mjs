#!/usr/bin/env node
// In the largest setup, what's dragged keeps up with the pointer. A move is compared with a search
// of the map, by the page's own processor time, so that a slow or busy machine doesn't matter.
import assert from "node:assert/strict";
import { withPage } from "./browser.mjs";

async function workDone(page, steps) {
  async function soFar() {
    const { metrics } = await page.send("Performance.getMetrics");
    return metrics.find((it) => it.name === "TaskDuration").value * 1000;
  }

  const before = await soFar();
  await steps();
  return (await soFar()) - before;
}

// Returns the median work for a move, and how far the follower ever was from the pointer.
async function drag(page, handle, follower) {
  const start = await page.middleOf(handle);
  await page.mouse("mousePressed", start);
  const works = [];
  let pointer, furthest = 0;
  for (let move = 1; move <= 11; move++) {
    pointer = { x: start.x + 7 * move, y: start.y - move };
    works.push(await workDone(page, () => page.mouse("mouseMoved", pointer)));
    if (!follower) continue;
    const { x, y } = await page.middleOf(follower);
    furthest = Math.max(furthest, Math.hypot(x - pointer.x, y - pointer.y));
  }

  await page.mouse("mouseReleased", pointer);
  return { work: works.sort((a, b) => a - b)[5], furthest };
}

await withPage(async (page) => {
  await page.send("Performance.enable", { timeDomain: "threadTicks" });
  await page.enter("Number of rows", 4);
  await page.enter("Least step back", 20);
  await page.enter("Least distance apart", 30);
  await page.enter("Stage width", 3000);
  await page.enter("Stage depth", 3000);
  await page.click("Cameras");
  await page.click("Add a camera");
  await page.click("Dancers");
  await page.enter("Head count", 30);
  await page.click("Cameras");
  let search = await workDone(page, () => page.enter("Camera A height", 151));

  async function expectToKeepUp(name, handle, follower) {
    const { work, furthest } = await drag(page, handle, follower);
    console.log(`${name}: ${work.toFixed()} ms a move, where a search takes ${search.toFixed()}`);
    assert(work < search / 3, `a move of the ${name} takes too long`);
    assert(furthest < 4, `the ${name} was ${furthest} pixels from the pointer`);
  }

  // The first is dragged while the page is still trying every centimeter, and the rest afterward.
  await expectToKeepUp("camera", ".floor .camera-0 circle", ".floor .camera-0 circle");
  await page.searchEnded();
  await expectToKeepUp("map's pin", ".map svg", ".pin");
  await expectToKeepUp("slider", ".slider input");
  await expectToKeepUp("dancer", ".dancer .shoulders", ".ghost-dancer");

  // The most room for error makes the most work of worst shares.
  await page.click("Find the tightest");
  await page.click("Formation");
  search = await workDone(page, () => page.enter("Room for error", 30));
  await expectToKeepUp("camera, with room for error", ".floor .camera-0 circle", ".floor .camera-0 circle");
  await page.drawn();
  const [remark] = await page.texts(".verdict p");
  assert(remark.includes("Trying every centimeter"), "the page didn't answer while it searched");
  await page.searchEnded();
  await expectToKeepUp("map's pin, with room for error", ".map svg", ".pin");

  // With nobody blocked, each move also works out what the marks hold up to.
  await page.click("Find the tightest");
  await page.click("Cameras");
  for (const letter of "ABCD") await page.enter(`Camera ${letter} height`, 1000);
  await expectToKeepUp("camera, with nobody blocked", ".floor .camera-0 circle", ".floor .camera-0 circle");
  assert((await page.texts(".verdict dt")).includes("Holds up to"));
});
