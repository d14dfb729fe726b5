#!/usr/bin/env node
// Takes pictures of the shelves, with and without forced colors, and compares their shapes alone.
import assert from "node:assert/strict";
import { readFileSync } from "node:fs";
import { withBrowser } from "./lib/chromium.mjs";

// How many pixels inside an element's edge are much lighter or darker than its corner. Its number is
// left out, since that differs anyway.
async function ink(browser, selector) {
  const clip = await browser.run((selector) => {
    const element = document.querySelector(selector);
    for (const node of element.childNodes) if (node instanceof Text) node.data = "";
    element.scrollIntoView({ block: "nearest" });
    const { x, y, width, height } = element.getBoundingClientRect();
    return { x: x + scrollX + 3, y: y + scrollY + 3, width: width - 6, height: height - 6, scale: 4 };
  }, selector);
  const { data } = await browser.send("Page.captureScreenshot", { clip });
  return browser.run(async (data) => {
    const picture = await createImageBitmap(new Blob([Uint8Array.from(atob(data), (it) => it.charCodeAt(0))]));
    const canvas = new OffscreenCanvas(picture.width, picture.height).getContext("2d");
    canvas.filter = "grayscale(1)";
    canvas.drawImage(picture, 0, 0);
    const grays = canvas.getImageData(0, 0, picture.width, picture.height).data.filter((_, i) => i % 4 === 0);
    return grays.filter((gray) => Math.abs(gray - grays[0]) > 80).length / 16;
  }, data);
}

const states = ["returned", "begun", "not begun"];
const looksAlike = (a, b) => Math.abs(a - b) < 10;

async function expectShapes(browser, setting) {
  const inks = [];
  for (const [i, state] of states.entries()) {
    inks.push(await ink(browser, `[aria-label="No. ${i + 1}, ${state}"]`));
  }

  const where = `with ${setting}, the ink is ${inks}`;
  for (const [i, shape] of inks.entries()) {
    assert.equal(inks.filter((other) => looksAlike(shape, other)).length, 1, `two look alike: ${where}`);
    const key = await ink(browser, `.key:nth-child(${states.length - i}) .case`);
    assert.ok(looksAlike(shape, key), `the key has ${key} for ${states[i]}: ${where}`);
  }
}

await withBrowser(async (browser) => {
  await browser.visit("/empty.html");
  const save = readFileSync("site/src/saves/first_release.json", "utf8");
  await browser.run((text) => localStorage.setItem("progress", text), save);
  await browser.visit();
  await browser.click("Take down the next suitcase");
  await browser.request("Skarhaven", 1885);
  for (const label of ["Shelves", "No. 4, not begun", "Shelves"]) await browser.click(label);
  for (const [forced, scheme] of [["active", "light"], ["active", "dark"], ["none", "light"]]) {
    await browser.send("Emulation.setEmulatedMedia", {
      features: [
        { name: "forced-colors", value: forced },
        { name: "prefers-color-scheme", value: scheme },
        { name: "prefers-reduced-motion", value: "reduce" },
      ],
    });
    await expectShapes(browser, `forced colors ${forced} and ${scheme}`);
  }
});
