#!/usr/bin/env node
// When a browser's graphics restart, it gives each canvas back blank, and with its pen reset.
import assert from "node:assert/strict";
import { sleep, withBrowser } from "./support/chromium.mjs";

async function look(tab) {
  await tab.read(`new Promise((resolve) => requestAnimationFrame(() => requestAnimationFrame(resolve)))`);
  const clip = { x: 300, y: 0, width: 980, height: 800, scale: 1 };
  return (await tab.send("Page.captureScreenshot", { clip })).data;
}

async function openStill(browser) {
  const tab = await browser.open();
  await tab.send("Emulation.setEmulatedMedia", { features: [{ name: "prefers-reduced-motion", value: "reduce" }] });
  await tab.click("Doodle");
  await tab.hold(3000);
  return tab;
}

// A browser may paint by other means after a crash, so this compares with a page that's just loaded.
async function expectWhole(tab) {
  const seen = await look(tab);
  await tab.reload();
  assert.ok(seen === (await look(tab)), "The picture hasn't come back.");
}

async function restartGraphics(browser, tab) {
  await tab.read(`window.isBack = false, document.querySelector("canvas").oncontextrestored = () => isBack = true`);
  await browser.send("Browser.crashGpuProcess");
  await tab.until("isBack");
}

await withBrowser(async (browser) => {
  const tab = await openStill(browser);

  // First nothing is moving. Then it restarts twice, with the creature under way.
  await restartGraphics(browser, tab);
  await expectWhole(tab);

  await tab.space("keyDown");
  for (const _ of [1, 2]) await restartGraphics(browser, tab);
  await sleep(1000);
  await tab.space("keyUp");
  await expectWhole(tab);
});

// The page also paints on canvases that aren't shown, and a browser may take any one of them alone.
await withBrowser(async (browser) => {
  const tab = await openStill(browser);
  await tab.read(`{
    window.canvases = new Set();
    const { getContext } = HTMLCanvasElement.prototype;
    HTMLCanvasElement.prototype.getContext = function (...options) {
      canvases.add(this);
      return getContext.apply(this, options);
    };
  }`);

  const whole = await look(tab);
  for (let i = 0, count = 1; i < count; i++) {
    // A resize has the page ask for each canvas that it needs.
    await tab.resize(1200, 800);
    await look(tab);
    await tab.read(`window.canvases = new Set()`);
    await tab.resize(1280, 800);
    await look(tab);
    count = await tab.read(`canvases.size`);
    await tab.read(`{
      const canvas = [...canvases][${i}];
      canvas.getContext("2d").reset();
      for (const type of ["contextlost", "contextrestored"]) canvas.dispatchEvent(new Event(type));
    }`);

    // Pointing makes the page paint another frame from what it has kept.
    await tab.pointAt("2B");
    await look(tab);
    await tab.send("Input.dispatchMouseEvent", { type: "mouseMoved", x: 5, y: 5 });
    assert.ok(whole === (await look(tab)), `The picture hasn't come back with canvas ${i}.`);
  }
});
