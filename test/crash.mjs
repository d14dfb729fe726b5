#!/usr/bin/env node
// Kills the browser two seconds after a move, and expects to find that move when it reopens.
import { readFileSync } from "node:fs";
import { setTimeout as sleep } from "node:timers/promises";
import { withBrowser } from "./lib/chromium.mjs";

// Chromium puts off writing for longer the more often a page has saved. slow/crash.sh sets this.
const pace = Number(process.env.SECONDS_A_MOVE ?? 0) * 1000;

// No. 1's seven pages, each with a line that can be pinned.
const trail = [
  ["Belancre", 1884, 5], ["Fontaube", 1886, 7], ["Montaubry", 1890, 12], ["Marisola", 1891, 2],
  ["Casteluna", 1892, 8], ["Zelnograd", 1898, 3], ["Orlavets", 1914, 13],
];

async function pin(browser, line) {
  await browser.click("", `tr:nth-child(${line} of .line) button`);
  await browser.click("Pin them together");
}

async function startAgain(browser) {
  for (const label of ["Shelves", "Start No. 1 again", "Clear my desk"]) await browser.click(label);
}

// What the page shows of the game, and all that it has stored, which has the seals too.
function state() {
  const shown = [...document.querySelectorAll("#top, .board, .unread")].map((it) => it.textContent);
  const stored = Object.entries(localStorage).filter(([key]) => key.includes("progress"));
  return JSON.stringify([shown, stored.sort()]);
}

// Kills the browser two seconds from now, and expects it to reopen just as it was.
async function crash(browser) {
  await sleep(2000);
  const last = await browser.run(state);
  await browser.kill();
  await browser.start();
  await browser.visit();
  await browser.until(`(last) => (${state})() === last`, last);
}

async function winAndStartAgain(browser) {
  await browser.visit();
  for (const [town, year, line] of trail) {
    await browser.request(town, year);
    await sleep(pace);
    await pin(browser, line);
    await browser.click("", "dialog footer .primary");
    await sleep(pace);
  }

  for (const label of ["Ruben Branoviets", "Pin them together"]) await browser.click(label);
  await browser.shows("The chain is complete");
  await crash(browser);
  await browser.shows("Returned to Ruben Branoviets");
  await browser.shows("3 requests left");

  await startAgain(browser);
  await crash(browser);
  await browser.shows("10 requests left");
  await browser.shows("8 links to the heir");
}

// Everything that's saved, in an order that suits any game of No. 1.
const moves = [
  startAgain,
  (browser) => browser.request("Belancre", 1884),
  (browser) => browser.click("Pages", "[role=tab]").then(() => pin(browser, 1)),
  (browser) => browser.click("Pages", "[role=tab]").then(() => pin(browser, 5)),
  (browser) => browser.click("Help").then(() => browser.click("Take a hint")),
  (browser) => browser.click("Shelves").then(() => browser.click("No. 2, not begun")),
];

async function crashAfterEachMove(browser, oldSave) {
  await browser.visit("/empty.html");
  await browser.run((text) => localStorage.setItem("progress", text), oldSave);
  await browser.quit();
  await browser.start();
  await browser.visit();
  await browser.shows("Returned to Ruben Branoviets");
  for (const move of moves) {
    const before = await browser.run(state);
    await move(browser);
    await browser.until(`(before) => (${state})() !== before`, before);
    await crash(browser);
  }
}

// A full device refuses the copy that outlasts a crash, though local storage takes the save.
async function fillTheDisk(browser) {
  await browser.visit();
  const origin = await browser.run(() => location.origin);
  await browser.send("Storage.overrideQuotaForOrigin", { origin, quotaSize: 1 });
  await browser.request("Belancre", 1884);
  await browser.shows("Your latest moves aren't saved");
  await browser.send("Storage.overrideQuotaForOrigin", { origin });
  await browser.request("Fontaube", 1886);
  await browser.until(() => !document.body.textContent.includes("aren't saved"));
  await crash(browser);
  await browser.shows("8 requests left");
}

const firstRelease = readFileSync("site/src/saves/first_release.json", "utf8");
await withBrowser(fillTheDisk);
await withBrowser(winAndStartAgain);
await withBrowser((browser) => crashAfterEachMove(browser, firstRelease));
