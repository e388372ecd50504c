#!/usr/bin/env node
// A tab that's busy reads the storage as it was when it became busy, and may take a click before it
// hears what another has saved since. Only a real browser has tabs that fall behind like that.
import assert from "node:assert/strict";
import { clickOn, sleep, withBrowser } from "./support/chromium.mjs";

const flat = ([floor, bay]) => ({ bay: "ABCDEFG".indexOf(bay), floor: Number(floor) });
const guests = "3D 3E 3F 4F 5F 5E 5D 5C 5B 4B 3B 2B 1B 1C 2C".split(" ");
const rumors = Array.from({ length: 30 }, (_, i) => ({
  ...flat("3C"),
  line: [[340, -380 - i], [355, -368], [390, -401]],
  runs: [22400],
  invitations: guests.map((guest) => ({ ...flat(guest), runs_before: 0 })),
}));

async function doodleOn(tab, number) {
  await tab.pointAt(number);
  await tab.click("Doodle");
}

async function invite(tab, number) {
  await tab.pointAt(number);
  await tab.send("Input.dispatchKeyEvent", { type: "keyDown", key: "i", code: "KeyI" });
}

async function expectRumors(tab, homes) {
  await tab.show();
  await tab.until(`document.querySelectorAll("h2").length === ${rumors.length + homes.length}`);
  const newest = (await tab.texts("h2")).slice(0, homes.length).map((it) => it.slice(-2));
  assert.deepEqual(newest.sort(), [...homes].sort());
}

// This leaves room for the picture to grow, but not for a whole second copy of it.
const fillStorage = `{
  let size = 0;
  for (let step = 2 ** 23; step >= 1; step /= 2) {
    try { localStorage.filler = "x".repeat(size + step); size += step; } catch {}
  }
  localStorage.filler = "x".repeat(size - localStorage.picture.length - 5000);
}`;

for (const { undoes, closes, isCrowded } of [{}, { undoes: true, closes: true, isCrowded: true }]) {
  await withBrowser(async (browser) => {
    const empty = await browser.open("/nothing");
    await empty.read(`localStorage.picture = '${JSON.stringify({ rumors })}'`);
    if (isCrowded) await empty.read(fillStorage);
    const second = await browser.open();
    await second.pointAt("1B");
    const first = await browser.open();
    await doodleOn(first, "3C");
    await invite(first, "3F");
    await second.until(`document.querySelector(".narration").innerText.includes("is invited")`);

    // A busy tab still sees a new cookie, so it can be kept busy for just as long as this takes.
    const isDrawn = second.read(`while (!document.cookie); ${clickOn("Doodle")}`);
    for (const guest of ["5F", "5C"]) await invite(first, guest);
    await first.space("keyDown");
    await first.until(`document.querySelector(".family").children.length > 1`);
    await first.space("keyUp");
    await first.until(`JSON.parse(localStorage.picture).rumors.some((it) => it.invitations.length === 3)`);
    for (const home of ["5E", "6C"]) await doodleOn(first, home);
    if (undoes) await first.click("Undo");
    await sleep(200);
    if (closes) await first.close();
    await empty.read(`document.cookie = "go=1"`);
    await isDrawn;
    await sleep(2000);

    const homes = undoes ? ["3C", "5E", "1B"] : ["3C", "5E", "6C", "1B"];
    for (const tab of closes ? [second] : [second, first]) {
      await expectRumors(tab, homes);
      await tab.reload();
      await expectRumors(tab, homes);
    }

    const steered = await second.read(`JSON.parse(localStorage.picture).rumors.slice(30).filter((it) => it.floor === 3)`);
    assert.deepEqual(steered.map((it) => [it.invitations.length, it.runs.length]), [[3, 1]]);
  });
}
