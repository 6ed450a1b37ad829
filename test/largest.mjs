#!/usr/bin/env node
// Opens the built page with about as much as it can ever keep: a result for all 620 pairs, and a
// game for each that has gone on until the birds would take no more lessons. It strikes each lesson
// of the longest. Then it tries the maker with a hard search, a very long link, and a map with
// hundreds of made pairs, and changes a draft beside thousands of taught solutions.
import assert from "node:assert/strict";
import { after, test } from "node:test";
import { setTimeout as pause } from "node:timers/promises";
import { openSite } from "./support/chromium.mjs";
import {
  copyIn, draft, drop, expectSolvedDraft, expectTexts, poll, press, texts,
} from "./support/playing.mjs";

const site = await openSite(process.env.SITE);
after(() => site.close());

// These tabs share their storage, so each test also has all that the earlier ones stored.
const openLasting = () => site.openTab({ lasting: true });

const store = (tab, entries) =>
  tab.run((entries) => entries.forEach(([key, text]) => localStorage.setItem(key, text)), entries);

// What's kept in `:unsent` has more in front of its key.
async function keyEndingIn(tab, ending) {
  const keys = await tab.run(() => Object.keys(localStorage));
  return keys.find((it) => it.endsWith(ending));
}

// The milliseconds from the start of these steps until what they changed has been drawn.
async function time(tab, steps) {
  const start = performance.now();
  await steps();
  await tab.run(() => new Promise((resolve) => requestAnimationFrame(() => setTimeout(resolve))));
  return Math.round(performance.now() - start);
}

async function readRows(tab) {
  const row = (bird) => poll(() => texts(tab, `.lane-${bird} .beat > button`), (it) => it.length > 0);
  return [await row("upper"), await row("lower")].map((row) => row.map((it) => it.toLowerCase()));
}

// Fills the rows as slowly as it can with the commonest gesture, drops that, and fills them again.
function drawOut(opening) {
  const lessons = [];
  let rows = opening;
  const count = (gesture) => rows.flat().filter((it) => it === gesture).length;
  function teach(target, change) {
    const phrase = change === "drop" ? [] : [change.add, target];
    const next = rows.map((row) => row.flatMap((it) => (it === target ? phrase : [it])));
    if (next.some((row) => row.length > 40) || `${next[0]}` === `${next[1]}`) return false;
    rows = next;
    lessons.push({ target, change });
    return true;
  }

  const plain = ["bow", "clack", "sway", "flap"].filter(count).sort((a, b) => count(a) - count(b));
  while (plain.length > 1) {
    const filler = plain.pop();
    for (const target of plain) while (teach(target, { add: filler }));
    if (!teach(filler, "drop")) break;
  }
  const call = ["moo", "whinny", "whistle"].find(count);
  while (teach(plain[0], { add: call }));
  return { opening, lessons, rows };
}

// The games at sea only take up room, so `atSea` does for them all.
function gamesAndResults(colony, atSea) {
  const game = (code, lessons) => [`albatross-duet.game.${code}`, JSON.stringify({ lessons })];
  const games = colony.map((lessons, index) => game(index + 1, lessons));
  const best = colony.map((_, index) => [index + 1, 99]);
  ["gentle", "lively", "wild"].forEach((temper, index) => {
    for (let number = 1; number <= 200; number++) {
      best.push([1000 * (index + 1) + number, 99]);
      games.push(game(`${temper}-${number}`, atSea));
    }
  });
  return [...games, ["albatross-duet.progress", JSON.stringify({ best })]];
}

// Strikes each lesson in turn, and undoes that unless it's refused.
async function strikeEach(tab) {
  const rowsAndLog = ".beat > button, .log span";
  const [before, log] = [await texts(tab, rowsAndLog), await texts(tab, ".log span")];
  const refused = [];
  let slowest = 0;
  for (const [index, lesson] of log.entries()) {
    const took = await time(tab, () => press(tab, `Strike out lesson ${index + 1}, ${lesson}`));
    slowest = Math.max(slowest, took);
    if ((await texts(tab, ".log p")).length > 0) {
      refused.push(index);
    } else {
      await expectTexts(tab, ".log span", log.toSpliced(index, 1));
      await press(tab, "Undo");
    }
    await expectTexts(tab, rowsAndLog, before);
  }
  return { refused, slowest };
}

function areAccepted(lessons, rows) {
  return lessons.every(({ target, change }) => {
    if (`${rows[0]}` === `${rows[1]}`) return false;
    const phrase = change === "drop" ? [] : [change.add, target];
    rows = rows.map((row) => row.flatMap((it) => (it === target ? phrase : [it])));
    return rows.every((row) => row.length <= 40);
  });
}

test("the longest games come back, take strikes, and are counted on the map", async (context) => {
  const tab = await openLasting();
  const games = [];
  for (let number = 1; number <= 20; number++) {
    await tab.visit(`?pair=${number}`);
    games.push(drawOut(await readRows(tab)));
  }

  const longest = games.reduce((a, b) => (b.lessons.length > a.lessons.length ? b : a));
  const { opening, lessons, rows } = longest;
  await store(tab, gamesAndResults(games.map((it) => it.lessons), lessons));
  await tab.visit(`?pair=${games.indexOf(longest) + 1}`);
  assert.deepEqual(await readRows(tab), rows);

  const { refused, slowest } = await strikeEach(tab);
  const needed = [...lessons.keys()].filter((it) => !areAccepted(lessons.toSpliced(it, 1), opening));
  assert.deepEqual(refused, needed);
  context.diagnostic(`${refused.length} strikes were refused, and the slowest took ${slowest} ms`);

  const took = await time(tab, () => tab.reload().then(() => press(tab, "Undo", "All pairs")));
  assert.equal((await texts(tab, ".log li")).length, lessons.length - 1);
  await expectTexts(tab, ".unfinished", Array(20).fill("unfinished"));
  await expectTexts(tab, ".matched", Array(3).fill("200 of 200"));
  await expectTexts(tab, ".unkept", []);
  context.diagnostic(`${lessons.length} lessons, an Undo and the map in ${took} ms`);
});

const gestures = ["bow", "clack", "sway", "flap", "moo", "whinny", "whistle"];
const digits = (row) => row.map((it) => gestures.indexOf(it) + 1).join("");
const rowOf = (code) => [...code].map((digit) => gestures[digit - 1]);

// These were among the slowest to search, of some hundreds of random rows of twelve.
const hardRows = ["254612271541", "366526574234"].map(rowOf);

const putIn = (gesture) => `Put in ${gesture[0].toUpperCase()}${gesture.slice(1)}`;

// The last gesture goes in during the search of those before it. A page that was held up by a search
// couldn't answer, so each answer that it gives meanwhile is a turn that it had.
test("a hard search ends, and doesn't hold up the page", async (context) => {
  const [upper, lower] = hardRows.map((row) => row.map(putIn));
  const tab = await openLasting();
  await tab.visit("?draft=1");
  await press(tab, ...upper, "End of the lower row", ...lower.slice(0, -1));
  await pause(100);
  await press(tab, lower.at(-1));

  let turns = 0;
  const took = await time(tab, async () => {
    do {
      await pause(10);
      turns++;
    } while ((await texts(tab, ".commentary"))[0].startsWith("Looking"));
  });
  assert.deepEqual(await texts(tab, ".commentary"), ["No solution found. There may still be one."]);
  assert.ok(turns > 3, `the page had only ${turns} turns in ${took} ms`);
  context.diagnostic(`searched for ${took} ms, in which the page had ${turns} turns`);
});

// Each has its number written in Bows and Clacks.
function madePairs(prefix, count) {
  return Array.from({ length: count }, (_, index) => {
    const number = index + 1;
    const row = [...number.toString(2).padStart(11, "0")].map((bit) => Number(bit) + 1).join("");
    const rows = `${row}3-121212121214`;
    return [prefix + rows, JSON.stringify({ code: `${rows}-1234-1234`, joined_ms: number, best: 9 })];
  });
}

test("a very long link opens with its true par, and the map lists 500 pairs", async (context) => {
  const rows = ["1115", "2345"].map(rowOf);
  const detour = drawOut(rows).lessons.filter((it) => it.change.add !== "moo");
  const dropped = detour.filter((it) => it.change === "drop").map((it) => it.target);
  const left = gestures.slice(0, 4).filter((it) => !dropped.includes(it));
  const lessons = [...detour, ...left.map((target) => ({ target, change: "drop" }))];
  const targets = lessons.map((it) => it.target);
  const changes = lessons.map((it) => it.change.add ?? it.target);
  const link = `?made=${[...rows, targets, changes].map(digits).join("-")}`;

  // One pair is played, and the others are stored beside it.
  const tab = await openLasting();
  await tab.visit("?made=21-1-2-2");
  await press(tab, ...drop("Clack"));
  const prefix = (await keyEndingIn(tab, ".made.21-1")).slice(0, -"21-1".length);
  await store(tab, madePairs(prefix, 499));

  const opened = await time(tab, () => tab.visit(link).then(() => press(tab, "Hint")));
  const map = await time(tab, () => press(tab, "All pairs"));
  await expectTexts(tab, ".tally", ["0 lessons · can be done in 4"]);
  assert.equal((await texts(tab, ".your-pairs .stop")).length, 500);
  context.diagnostic(`a link of ${lessons.length} lessons in ${opened} ms, and the map in ${map} ms`);
});

// Only the draft's own solution is ever read, so the others just take up room.
function solutions(draftKey, count) {
  return Array.from({ length: count }, (_, number) => {
    const row = number.toString(4).padStart(12, "0").replace(/./g, (digit) => Number(digit) + 1);
    const rows = `${row}-555555555555`;
    return [`${draftKey}.${rows}`, `${rows}-${"1".repeat(100)}-${"5".repeat(100)}`];
  });
}

test("a draft finds its solution among 5,000 others", async (context) => {
  const tab = await site.openTab();
  await tab.visit(draft.address);
  await copyIn(tab);
  await press(tab, "Teach it myself", ...draft.lessons);
  await store(tab, solutions(await keyEndingIn(tab, "albatross-duet.draft"), 5000));
  await tab.reload();
  await expectSolvedDraft(tab);

  const took = await time(tab, () => press(tab, "Put in Bow", "Remove Bow"));
  await expectSolvedDraft(tab);
  await expectTexts(tab, ".unkept", []);
  context.diagnostic(`a gesture was put in and removed in ${took} ms`);
  await tab.close();
});
