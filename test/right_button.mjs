#!/usr/bin/env node
// A page test can click with the right mouse button, but can't drag or hold with it.
import assert from "node:assert/strict";
import { railOf, sleep, withBrowser } from "./support/chromium.mjs";

// Presses a button at the first of these places, and lets it go at the last.
async function drag(tab, button, places, ms = 0) {
  const send = (type, place, more) => tab.send("Input.dispatchMouseEvent", { type, ...place, ...more });
  await send("mouseMoved", places[0]);
  await send("mousePressed", places[0], { button, clickCount: 1 });
  for (const place of places.slice(1)) await send("mouseMoved", place, { button });
  await sleep(ms);
  await send("mouseReleased", places.at(-1), { button, clickCount: 1 });
}

// Clicks 3F, presses the red button for 2 seconds and drags from 5E to 5F. It returns how many
// invitations and holds each saved rumor then has.
async function tryEverything(tab, button) {
  const { x, y } = await tab.read(`document.querySelector(".hold").getBoundingClientRect().toJSON()`);
  await drag(tab, button, [railOf("3F")]);
  await drag(tab, button, [{ x: x + 40, y: y + 20 }], 2000);
  await drag(tab, button, [railOf("5E"), railOf("5F")]);
  await sleep(1000);
  const { rumors } = await tab.read(`JSON.parse(localStorage.picture)`);
  return rumors.map((it) => [it.invitations.length, it.runs.length]);
}

await withBrowser(async (browser) => {
  const tab = await browser.open();
  await tab.pointAt("3C");
  await tab.click("Doodle");
  await sleep(1500);
  assert.deepEqual(await tryEverything(tab, "right"), [[0, 0]]);
  assert.deepEqual(await tab.texts(".narration"), ["It waits, trembling. Keep the button held down."]);

  // The left button shows that each of those was aimed well.
  assert.deepEqual(await tryEverything(tab, "left"), [[1, 1], [0, 0]]);
});
