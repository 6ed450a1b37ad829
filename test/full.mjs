#!/usr/bin/env node
// Matches pairs while Chromium's storage is really full. It still takes a write that needs no more
// room, which a page test's browser doesn't imitate.
import { after, test } from "node:test";
import { openSite } from "./support/chromium.mjs";
import { expectTexts, press, replace } from "./support/playing.mjs";

const site = await openSite(process.env.SITE);
after(() => site.close());

const warning = "This browser couldn't keep your latest move.";

// This runs in the page.
function fill() {
  let filler = "";
  for (let size = 2 ** 23; size >= 1; size /= 2) {
    try {
      localStorage.setItem("filler", filler + "x".repeat(size));
      filler += "x".repeat(size);
    } catch {}
  }
}

const pairs = [
  { address: "?made=343-75475-333-753", lessons: replace("Sway", ["Whistle", "Moo"]), par: 3, listed: 1 },
  { address: "?pair=2", lessons: replace("Bow", ["Moo"]), par: 2, listed: 0 },
];

for (const { address, lessons, par, listed } of pairs) {
  for (const moves of [["Undo", "Redo"], ["Start over", "Undo"]]) {
    test(`at ${address}, ${moves.join(" and ")} save the match, or say that they couldn't`, async () => {
      const tab = await site.openTab();
      await tab.visit(address);
      await tab.run(fill);
      await press(tab, ...lessons, ...moves);
      await expectTexts(tab, ".ovation h2, .unkept", ["Perfect unison", warning]);

      await tab.run(() => localStorage.removeItem("filler"));
      await press(tab, ...moves);
      await expectTexts(tab, ".ovation h2, .unkept", ["Perfect unison"]);
      await tab.reload();
      await expectTexts(tab, ".tally", [`0 lessons · can be done in ${par} · your best is ${par}`]);
      await press(tab, "All pairs");
      await expectTexts(tab, ".your-pairs .best", Array(listed).fill(`your best is ${par}`));
      await tab.close();
    });
  }
}
