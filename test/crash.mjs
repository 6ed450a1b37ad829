#!/usr/bin/env node
// Kills Chromium just after a match, or a change to the draft. It puts off writing localStorage to
// disk, for five seconds and sometimes for a minute, which a page test's browser doesn't imitate.
import assert from "node:assert/strict";
import { after, test } from "node:test";
import { setTimeout as pause } from "node:timers/promises";
import { openSite } from "./support/chromium.mjs";
import {
  copyIn, draft, drop, expectDraftRows, expectSolvedDraft, expectTexts, poll, press, replace, texts,
} from "./support/playing.mjs";

const site = await openSite(process.env.SITE);
after(() => site.close());

async function openAt(address) {
  const tab = await site.openTab({ lasting: true });
  await tab.visit(address);
  return tab;
}

async function crashSoon() {
  await pause(3000);
  await site.crash();
}

const pairs = [
  { address: "?pair=1", lessons: drop("Sway"), par: 1 },
  { address: "?pair=gentle-2", lessons: replace("Clack", ["Moo", "Whinny"]), par: 3 },
  { address: "?made=21-1-2-2", lessons: drop("Clack"), par: 1 },
];

for (const { address, lessons, par } of pairs) {
  test(`at ${address}, a result outlasts a browser that's killed just after the match`, async () => {
    await press(await openAt(address), ...lessons);
    await crashSoon();

    // The crash may have left the game as it was before its last lessons, so those aren't counted.
    const tab = await openAt(address);
    const tally = await poll(() => texts(tab, ".tally"), ([it]) => it?.includes("your best"));
    assert.match(tally[0], new RegExp(` · your best is ${par}$`));

    // Only the first pair is in the colony, and its feathers outlast the later crashes too.
    await press(tab, "All pairs");
    await expectTexts(tab, ".total", ["3 of 60 feathers"]);
  });
}

test("a draft's rows outlast it too, and then so does their solution", async () => {
  await copyIn(await openAt(draft.address));
  await crashSoon();
  const tab = await openAt(draft.address);
  await expectDraftRows(tab);

  await press(tab, "Teach it myself", ...draft.lessons);
  await crashSoon();
  await expectSolvedDraft(await openAt(draft.address));
});

// This runs in the page, since a press from outside would come too late.
function putInAtOnce() {
  new MutationObserver((_, observer) => {
    const button = document.querySelector(`[aria-label="Put in Sway"]`);
    if (!button) return;
    observer.disconnect();
    button.click();
  }).observe(document, { childList: true, subtree: true });
}

// The press reaches either the upper row that has come back, or an older draft that then gives way.
test("a press that's made before the draft has come back doesn't take its place", async () => {
  const tab = await openAt(draft.address);
  await copyIn(tab);
  await press(tab, "End of the lower row", "Put in Moo");
  await crashSoon();

  const hasty = await site.openTab({ lasting: true });
  await hasty.runFirst(putInAtOnce);
  await hasty.visit(draft.address);
  const lower = [...draft.lower, "Moo"];
  await expectTexts(hasty, ".places-lower .token", lower);
  await expectTexts(await openAt(draft.address), ".places-lower .token", lower);
});

test("a draft is still kept in a browser whose recovery never ends", async () => {
  const tab = await site.openTab();
  await tab.runFirst(() => (IDBFactory.prototype.open = () => new EventTarget()));
  await tab.visit(draft.address);
  await copyIn(tab);
  await pause(12_000);
  await tab.reload();
  await expectDraftRows(tab);
});
