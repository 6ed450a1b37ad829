#!/usr/bin/env node
// Goes Back to pages that were left by the address bar. Chromium keeps those in its back/forward
// cache, and shows them again without loading them, which a page test's browser doesn't imitate.
import assert from "node:assert/strict";
import { after, test } from "node:test";
import { setTimeout as pause } from "node:timers/promises";
import { openSite } from "./support/chromium.mjs";
import {
  add, copyIn, draft, drop, expectSolvedDraft, expectTexts, press, replace,
} from "./support/playing.mjs";

const site = await openSite(process.env.SITE);
after(() => site.close());

// Chromium drops a page from the cache if it was left in the midst of a call to IndexedDB, as it is
// just after loading or saving. The page holds a lock during those.
async function settle(tab) {
  for (let quiet = 0; quiet < 10; ) {
    await pause(50);
    const { held } = await tab.run(() => navigator.locks.query());
    quiet = held.length > 0 ? 0 : quiet + 1;
  }
}

async function openAt(address) {
  const tab = await site.openTab();
  await tab.runFirst(() => addEventListener("pageshow", (it) => (window.wasCached = it.persisted)));
  await tab.visit(address);
  const onceSettled = (leave) => (to) => settle(tab).then(() => leave(to));
  return { ...tab, visit: onceSettled(tab.visit), go: onceSettled(tab.go) };
}

// These tests would show nothing in a browser that loaded the page afresh.
const expectCached = async (tab) => assert.ok(await tab.run(() => window.wasCached));

test("Back brings the game that has been kept since, and the next lesson adds to it", async () => {
  const tab = await openAt("?pair=20");
  await expectTexts(tab, ".tally", ["0 lessons · can be done in 8"]);
  await tab.visit("?pair=3");
  await press(tab, "All pairs", "20Tove & Nils");
  await press(tab, ...replace("Clack", ["Moo", "Whistle", "Whistle", "Moo"]));
  await tab.go(-1);
  await tab.go(-1);
  await expectTexts(tab, ".tally", ["5 lessons · can be done in 8"]);
  await expectCached(tab);

  await press(tab, ...add("Whistle", "Flap"));
  await tab.reload();
  await expectTexts(tab, ".tally", ["6 lessons · can be done in 8"]);
  await press(tab, ...add("Whinny", "Flap"), ...drop("Flap"));
  await expectTexts(tab, ".tally", ["8 lessons · can be done in 8 · your best is 8"]);
  await expectTexts(tab, ".ovation .earned", ["", "", ""]);
});

test("Back replaces a match with a later game, which keeps the result and gets hints", async () => {
  const tab = await openAt("?pair=2");
  await press(tab, ...replace("Bow", ["Moo"]));
  await tab.visit("?pair=3");
  await press(tab, "All pairs", "2Lani & Koa", ...drop("Clack"), ...drop("Bow"));
  await tab.go(-1);
  await tab.go(-1);
  await expectTexts(tab, ".log span", ["Drop every Clack", "Drop every Bow"]);
  await expectTexts(tab, ".tip", ["No lessons can match them from here. Undo, or start over."]);
  await expectTexts(tab, ".tally", ["2 lessons · can be done in 2 · your best is 2"]);
  await expectCached(tab);

  await press(tab, "Hint");
  await expectTexts(tab, ".commentary", ["Hint: no way on turned up from here. Undo 1 lesson."]);
});

test("Back brings the draft that has been kept since, with its solution", async () => {
  const tab = await openAt("?draft=1");
  await expectTexts(tab, ".name-upper", ["Upper"]);
  await tab.visit(draft.address);
  await copyIn(tab);
  await press(tab, "Teach it myself", ...draft.lessons);
  await tab.go(-1);
  await expectSolvedDraft(tab);
  await expectCached(tab);
});

test("Forward brings a made pair's game and result, and its next move loses neither", async () => {
  const tab = await openAt("?made=343-75475-333-753");
  await expectTexts(tab, ".tally", ["0 lessons · can be done in 3"]);
  await tab.visit("?made=343-75475-4333-4753");
  await expectTexts(tab, ".tally", ["0 lessons · can be done in 3"]);
  await tab.go(-1);
  await press(tab, ...replace("Sway", ["Whistle", "Moo"]), "Undo");
  await tab.go(1);
  await expectTexts(tab, ".tally", ["2 lessons · can be done in 3 · your best is 3"]);
  await expectCached(tab);

  await press(tab, ...drop("Flap"));
  await tab.reload();
  await expectTexts(tab, ".tally", ["3 lessons · can be done in 3 · your best is 3"]);
});
