#!/usr/bin/env node
// Opens the built page with about as much as it can ever keep: a result for all 620 pairs, and a
// game for each that has gone on until the birds would take no more lessons.
import assert from "node:assert/strict";
import { after, test } from "node:test";
import { openSite } from "./support/chromium.mjs";

const site = await openSite(process.env.SITE);
after(() => site.close());

const inPage = (address, steps, ...args) =>
  site.run(address, "", `(${steps})(...${JSON.stringify(args)})`, { lasting: true });

async function readRows() {
  await press("All pairs");
  const row = (bird) => [...document.querySelectorAll(`.lane-${bird} .beat > button`)];
  return ["upper", "lower"].map((bird) => row(bird).map((it) => it.textContent.toLowerCase()));
}

// Fills the rows as slowly as it can with the commonest gesture, drops that, and fills them again.
function drawOut(rows) {
  const lessons = [];
  const count = (gesture) => rows.flat().filter((it) => it === gesture).length;
  function teach(target, change) {
    const phrase = change === "drop" ? [] : [change.add, target];
    const next = rows.map((row) => row.flatMap((it) => (it === target ? phrase : [it])));
    if (next.some((row) => row.length > 40) || `${next[0]}` === `${next[1]}`) return false;
    rows = next;
    lessons.push({ target, change });
    return true;
  }

  const plain = ["bow", "clack", "sway", "flap"].filter(count).sort((a, b) => count(a) - count(b));
  while (plain.length > 1) {
    const filler = plain.pop();
    for (const target of plain) while (teach(target, { add: filler }));
    if (!teach(filler, "drop")) break;
  }
  const call = ["moo", "whinny", "whistle"].find(count);
  while (teach(plain[0], { add: call }));
  return { lessons, rows };
}

// The games at sea only take up room, so `atSea` does for them all.
function fillStorage(colony, atSea) {
  const keep = (code, lessons) =>
    localStorage.setItem(`albatross-duet.game.${code}`, JSON.stringify({ lessons }));
  const best = colony.map((_, index) => [index + 1, 99]);
  colony.forEach((lessons, index) => keep(index + 1, lessons));
  ["gentle", "lively", "wild"].forEach((temper, index) => {
    for (let number = 1; number <= 200; number++) {
      best.push([1000 * (index + 1) + number, 99]);
      keep(`${temper}-${number}`, atSea);
    }
  });
  localStorage.setItem("albatross-duet.progress", JSON.stringify({ best }));
}

async function undoAndReadMap() {
  await press("Undo");
  await press("All pairs");
  await new Promise((resolve) => setTimeout(resolve, 20));
  const texts = (selector) => [...document.querySelectorAll(selector)].map((it) => it.textContent);
  return {
    lessons: texts(".log li").length,
    marks: texts(".unfinished").length,
    matched: texts(".matched"),
    warnings: texts(".unkept"),
    milliseconds: Math.round(performance.now()),
  };
}

test("the longest games come back, and the map counts everything", async (context) => {
  const games = [];
  for (let number = 1; number <= 20; number++) {
    games.push(drawOut(await site.run(`?pair=${number}`, "", `(${readRows})()`)));
  }

  const longest = games.reduce((a, b) => (b.lessons.length > a.lessons.length ? b : a));
  const address = `?pair=${games.indexOf(longest) + 1}`;
  await inPage("?pair=1", fillStorage, games.map((it) => it.lessons), longest.lessons);
  assert.deepEqual(await inPage(address, readRows), longest.rows);

  const { milliseconds, ...shown } = await inPage(address, undoAndReadMap);
  assert.deepEqual(shown, {
    lessons: longest.lessons.length - 1,
    marks: 20,
    matched: Array(3).fill("200 of 200"),
    warnings: [],
  });
  context.diagnostic(`${longest.lessons.length} lessons, an Undo and the map in ${milliseconds} ms`);
});
