#!/usr/bin/env node
// Kills Chromium just after a match. It puts off writing localStorage to disk, for five seconds and
// sometimes for a minute, which a page test's browser doesn't imitate.
import assert from "node:assert/strict";
import { after, test } from "node:test";
import { openSite } from "./support/chromium.mjs";

const site = await openSite(process.env.SITE);
after(() => site.close());

const inPage = (address, steps) => site.run(address, "", `(${steps})()`, { lasting: true });

async function matchFirstPair() {
  await press("Choose Sway");
  await press("Drop every Sway");
  await new Promise((resolve) => setTimeout(resolve, 3000));
}

async function matchAtSea() {
  await press("Choose Clack");
  await press("Add Moo before every Clack");
  await press("Add Whinny before every Clack");
  await press("Drop every Clack");
  await new Promise((resolve) => setTimeout(resolve, 3000));
}

async function matchMadePair() {
  await press("Choose Clack");
  await press("Drop every Clack");
  await new Promise((resolve) => setTimeout(resolve, 3000));
}

// What a crash took comes back a moment after the page opens.
async function readFeathers() {
  await press("All pairs");
  for (let tries = 0; tries < 200 && !document.querySelector(".stop .earned"); tries++) {
    await new Promise((resolve) => setTimeout(resolve, 50));
  }
  return document.querySelector(".total").textContent;
}

async function readBest() {
  const best = () => document.querySelector(".tally")?.textContent.match(/your best is \d+/)?.[0];
  for (let tries = 0; tries < 200 && !best(); tries++) {
    await new Promise((resolve) => setTimeout(resolve, 50));
  }
  return best();
}

test("a result outlasts a browser that's killed while the birds are still dancing", async () => {
  await inPage("?pair=1", matchFirstPair);
  await site.crash();
  assert.equal(await inPage("", readFeathers), "3 of 60 feathers");
});

test("so does a result at sea", async () => {
  await inPage("?pair=gentle-2", matchAtSea);
  await site.crash();
  assert.equal(await inPage("?pair=gentle-2", readBest), "your best is 3");
});

test("and a made pair's", async () => {
  await inPage("?made=21-1-2-2", matchMadePair);
  await site.crash();
  assert.equal(await inPage("?made=21-1-2-2", readBest), "your best is 1");
});
