#!/usr/bin/env node
// Kills Chromium just after a match, or a change to the draft. It puts off writing localStorage to
// disk, for five seconds and sometimes for a minute, which a page test's browser doesn't imitate.
import assert from "node:assert/strict";
import { after, test } from "node:test";
import { setTimeout as pause } from "node:timers/promises";
import { openSite } from "./support/chromium.mjs";
import * as playing from "./support/playing.mjs";

const site = await openSite(process.env.SITE);
after(() => site.close());

const inPage = (address, steps) => site.run(address, "", `(${steps})()`, { lasting: true });

async function matchFirstPair() {
  await press("Choose Sway");
  await press("Drop every Sway");
  await new Promise((resolve) => setTimeout(resolve, 3000));
}

async function matchAtSea() {
  await press("Choose Clack");
  await press("Add Moo before every Clack");
  await press("Add Whinny before every Clack");
  await press("Drop every Clack");
  await new Promise((resolve) => setTimeout(resolve, 3000));
}

async function matchMadePair() {
  await press("Choose Clack");
  await press("Drop every Clack");
  await new Promise((resolve) => setTimeout(resolve, 3000));
}

// What a crash took comes back a moment after the page opens.
async function readFeathers() {
  await press("All pairs");
  for (let tries = 0; tries < 200 && !document.querySelector(".stop .earned"); tries++) {
    await new Promise((resolve) => setTimeout(resolve, 50));
  }
  return document.querySelector(".total").textContent;
}

async function readBest() {
  const best = () => document.querySelector(".tally")?.textContent.match(/your best is \d+/)?.[0];
  for (let tries = 0; tries < 200 && !best(); tries++) {
    await new Promise((resolve) => setTimeout(resolve, 50));
  }
  return best();
}

test("a result outlasts a browser that's killed while the birds are still dancing", async () => {
  await inPage("?pair=1", matchFirstPair);
  await site.crash();
  assert.equal(await inPage("", readFeathers), "3 of 60 feathers");
});

test("so does a result at sea", async () => {
  await inPage("?pair=gentle-2", matchAtSea);
  await site.crash();
  assert.equal(await inPage("?pair=gentle-2", readBest), "your best is 3");
});

test("and a made pair's", async () => {
  await inPage("?made=21-1-2-2", matchMadePair);
  await site.crash();
  assert.equal(await inPage("?made=21-1-2-2", readBest), "your best is 1");
});

async function openMaker(setup) {
  const tab = await site.openTab({ setup, lasting: true });
  await tab.visit(playing.draft.address);
  return tab;
}

async function crashSoon() {
  await pause(3000);
  await site.crash();
}

test("a draft's rows outlast it too, and then so does their solution", async () => {
  await playing.copyIn(await openMaker());
  await crashSoon();
  const tab = await openMaker();
  await playing.expectDraftRows(tab);

  await playing.press(tab, "Teach it myself", ...playing.draft.lessons);
  await crashSoon();
  await playing.expectSolvedDraft(await openMaker());
});

function putInAtOnce() {
  new MutationObserver((_, observer) => {
    const button = document.querySelector(`[aria-label="Put in Sway"]`);
    if (!button) return;
    observer.disconnect();
    button.click();
  }).observe(document, { childList: true, subtree: true });
}

// The press reaches either the upper row that has come back, or an older draft that then gives way.
test("a press that's made before the draft has come back doesn't take its place", async () => {
  const tab = await openMaker();
  await playing.copyIn(tab);
  await playing.press(tab, "End of the lower row", "Put in Moo");
  await crashSoon();
  const lower = [...playing.draft.lower, "Moo"];
  await playing.expectTexts(await openMaker(`(${putInAtOnce})()`), ".places-lower .token", lower);
  await playing.expectTexts(await openMaker(), ".places-lower .token", lower);
});

test("a draft is still kept in a browser whose recovery never ends", async () => {
  const tab = await site.openTab({ setup: "IDBFactory.prototype.open = () => new EventTarget()" });
  await tab.visit(playing.draft.address);
  await playing.copyIn(tab);
  await pause(12_000);
  await tab.reload();
  await playing.expectDraftRows(tab);
});
