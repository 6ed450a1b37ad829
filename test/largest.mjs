#!/usr/bin/env node
// Opens the built page with about as much as it can ever keep: a result for all 620 pairs, and a
// game for each that has gone on until the birds would take no more lessons. It strikes each lesson
// of the longest. Then it tries the maker with a hard search, a very long link, and a map with
// hundreds of made pairs, and changes a draft beside thousands of taught solutions.
import assert from "node:assert/strict";
import { after, test } from "node:test";
import { openSite } from "./support/chromium.mjs";
import * as playing from "./support/playing.mjs";

const site = await openSite(process.env.SITE);
after(() => site.close());

const inPage = (address, steps, ...args) =>
  site.run(address, "", `(${steps})(...${JSON.stringify(args)})`, { lasting: true });

async function readRows() {
  await press("All pairs");
  const row = (bird) => [...document.querySelectorAll(`.lane-${bird} .beat > button`)];
  return ["upper", "lower"].map((bird) => row(bird).map((it) => it.textContent.toLowerCase()));
}

// Fills the rows as slowly as it can with the commonest gesture, drops that, and fills them again.
function drawOut(opening) {
  const lessons = [];
  let rows = opening;
  const count = (gesture) => rows.flat().filter((it) => it === gesture).length;
  function teach(target, change) {
    const phrase = change === "drop" ? [] : [change.add, target];
    const next = rows.map((row) => row.flatMap((it) => (it === target ? phrase : [it])));
    if (next.some((row) => row.length > 40) || `${next[0]}` === `${next[1]}`) return false;
    rows = next;
    lessons.push({ target, change });
    return true;
  }

  const plain = ["bow", "clack", "sway", "flap"].filter(count).sort((a, b) => count(a) - count(b));
  while (plain.length > 1) {
    const filler = plain.pop();
    for (const target of plain) while (teach(target, { add: filler }));
    if (!teach(filler, "drop")) break;
  }
  const call = ["moo", "whinny", "whistle"].find(count);
  while (teach(plain[0], { add: call }));
  return { opening, lessons, rows };
}

// The games at sea only take up room, so `atSea` does for them all.
function fillStorage(colony, atSea) {
  const keep = (code, lessons) =>
    localStorage.setItem(`albatross-duet.game.${code}`, JSON.stringify({ lessons }));
  const best = colony.map((_, index) => [index + 1, 99]);
  colony.forEach((lessons, index) => keep(index + 1, lessons));
  ["gentle", "lively", "wild"].forEach((temper, index) => {
    for (let number = 1; number <= 200; number++) {
      best.push([1000 * (index + 1) + number, 99]);
      keep(`${temper}-${number}`, atSea);
    }
  });
  localStorage.setItem("albatross-duet.progress", JSON.stringify({ best }));
}

async function undoAndReadMap() {
  await press("Undo");
  await press("All pairs");
  await new Promise((resolve) => setTimeout(resolve, 20));
  const texts = (selector) => [...document.querySelectorAll(selector)].map((it) => it.textContent);
  return {
    lessons: texts(".log li").length,
    marks: texts(".unfinished").length,
    matched: texts(".matched"),
    warnings: texts(".unkept"),
    milliseconds: Math.round(performance.now()),
  };
}

// Strikes each lesson in turn, and undoes that unless it's refused.
async function strikeEach() {
  await press("All pairs");
  await press("Close");
  const drawn = () => new Promise((resolve) => requestAnimationFrame(() => setTimeout(resolve)));
  const texts = (selector) => [...document.querySelectorAll(selector)].map((it) => it.textContent);
  const shown = () => `${texts(".beat > button")} ${texts(".log span")}`;
  const [before, log] = [shown(), texts(".log span")];
  const refused = [];
  let slowest = 0;
  for (const index of log.keys()) {
    const start = performance.now();
    document.querySelectorAll(".log button")[index].click();
    await drawn();
    slowest = Math.max(slowest, performance.now() - start);
    if (texts(".log p").length > 0) {
      refused.push(index);
    } else {
      if (`${texts(".log span")}` !== `${log.toSpliced(index, 1)}`) throw new Error(`strike ${index}`);
      await press("Undo");
      await drawn();
    }
    if (shown() !== before) throw new Error(`the game isn't as it was before strike ${index}`);
  }
  return { refused, slowest: Math.round(slowest) };
}

function areAccepted(lessons, rows) {
  return lessons.every(({ target, change }) => {
    if (`${rows[0]}` === `${rows[1]}`) return false;
    const phrase = change === "drop" ? [] : [change.add, target];
    rows = rows.map((row) => row.flatMap((it) => (it === target ? phrase : [it])));
    return rows.every((row) => row.length <= 40);
  });
}

test("the longest games come back, take strikes, and are counted on the map", async (context) => {
  const games = [];
  for (let number = 1; number <= 20; number++) {
    games.push(drawOut(await site.run(`?pair=${number}`, "", `(${readRows})()`)));
  }

  const longest = games.reduce((a, b) => (b.lessons.length > a.lessons.length ? b : a));
  const address = `?pair=${games.indexOf(longest) + 1}`;
  await inPage("?pair=1", fillStorage, games.map((it) => it.lessons), longest.lessons);
  assert.deepEqual(await inPage(address, readRows), longest.rows);

  const { opening, lessons } = longest;
  const { refused, slowest } = await inPage(address, strikeEach);
  const needed = [...lessons.keys()].filter((it) => !areAccepted(lessons.toSpliced(it, 1), opening));
  assert.deepEqual(refused, needed);
  context.diagnostic(`${refused.length} strikes were refused, and the slowest took ${slowest} ms`);

  const { milliseconds, ...shown } = await inPage(address, undoAndReadMap);
  assert.deepEqual(shown, {
    lessons: longest.lessons.length - 1,
    marks: 20,
    matched: Array(3).fill("200 of 200"),
    warnings: [],
  });
  context.diagnostic(`${longest.lessons.length} lessons, an Undo and the map in ${milliseconds} ms`);
});

const gestures = ["bow", "clack", "sway", "flap", "moo", "whinny", "whistle"];
const digits = (row) => row.map((it) => gestures.indexOf(it) + 1).join("");
const rowOf = (code) => [...code].map((digit) => gestures[digit - 1]);

// These were among the slowest to search, of some hundreds of random rows of twelve.
const hardRows = ["254612271541", "366526574234"].map(rowOf);

// Changes the draft while it's being searched, and counts the turns that the page gets meanwhile.
async function editDuringSearch([upper, lower]) {
  const pause = (ms) => new Promise((resolve) => setTimeout(resolve, ms));
  const verdict = () => document.querySelector(".commentary").textContent;
  const label = (it) => `Put in ${it[0].toUpperCase()}${it.slice(1)}`;
  for (const gesture of upper) await press(label(gesture));
  await press("End of the lower row");
  for (const gesture of lower.slice(0, -1)) await press(label(gesture));
  await pause(100);
  await press(label(lower.at(-1)));

  const start = performance.now();
  let turns = 0;
  do {
    await pause(10);
    turns++;
  } while (verdict().startsWith("Looking"));
  return { verdict: verdict(), turns, took: performance.now() - start };
}

test("a hard search ends, and doesn't hold up the page", async (context) => {
  const { verdict, turns, took } = await inPage("?draft=1", editDuringSearch, hardRows);
  assert.equal(verdict, "No solution found. There may still be one.");
  assert.ok(turns > 3, `the page had only ${turns} turns in ${took} ms`);
  context.diagnostic(`searched for ${Math.round(took)} ms, in which the page had ${turns} turns`);
});

// Plays one pair, and stores others beside it. Each has its number written in Bows and Clacks.
async function fillYourPairs(count) {
  await press("Choose Clack");
  await press("Drop every Clack");
  const prefix = Object.keys(localStorage).find((it) => it.endsWith(".made.21-1")).slice(0, -4);
  for (let number = 1; number < count; number++) {
    const row = [...number.toString(2).padStart(11, "0")].map((bit) => Number(bit) + 1).join("");
    const rows = `${row}3-121212121214`;
    const kept = { code: `${rows}-1234-1234`, joined_ms: number, best: 9 };
    localStorage.setItem(prefix + rows, JSON.stringify(kept));
  }
}

async function readMadePair() {
  await press("Hint");
  const opened = Math.round(performance.now());
  await press("All pairs");
  await new Promise((resolve) => requestAnimationFrame(() => setTimeout(resolve)));
  return {
    tally: document.querySelector(".tally").textContent,
    listed: document.querySelectorAll(".your-pairs .stop").length,
    opened,
    map: Math.round(performance.now()) - opened,
  };
}

test("a very long link opens with its true par, and the map lists 500 pairs", async (context) => {
  const rows = ["1115", "2345"].map(rowOf);
  const detour = drawOut(rows).lessons.filter((it) => it.change.add !== "moo");
  const dropped = detour.filter((it) => it.change === "drop").map((it) => it.target);
  const left = gestures.slice(0, 4).filter((it) => !dropped.includes(it));
  const lessons = [...detour, ...left.map((target) => ({ target, change: "drop" }))];
  const targets = lessons.map((it) => it.target);
  const changes = lessons.map((it) => it.change.add ?? it.target);
  const link = `?made=${[...rows, targets, changes].map(digits).join("-")}`;

  await inPage("?made=21-1-2-2", fillYourPairs, 500);
  const { opened, map, ...shown } = await inPage(link, readMadePair);
  assert.deepEqual(shown, { tally: "0 lessons · can be done in 4", listed: 500 });
  context.diagnostic(`a link of ${lessons.length} lessons in ${opened} ms, and the map in ${map} ms`);
});

// Only the draft's own solution is ever read, so the others just take up room.
function fillSolutions(count) {
  const draftKey = Object.keys(localStorage).find((it) => it.endsWith("albatross-duet.draft"));
  for (let number = 0; number < count; number++) {
    const row = number.toString(4).padStart(12, "0").replace(/./g, (digit) => Number(digit) + 1);
    const rows = `${row}-555555555555`;
    localStorage.setItem(`${draftKey}.${rows}`, `${rows}-${"1".repeat(100)}-${"5".repeat(100)}`);
  }
}

test("a draft finds its solution among 5,000 others", async (context) => {
  const tab = await site.openTab();
  await tab.visit(playing.draft.address);
  await playing.copyIn(tab);
  await playing.press(tab, "Teach it myself", ...playing.draft.lessons);
  await tab.evaluate(`(${fillSolutions})(5000)`);
  await tab.reload();
  await playing.expectSolvedDraft(tab);

  const start = performance.now();
  await playing.press(tab, "Put in Bow", "Remove Bow");
  await playing.expectSolvedDraft(tab);
  await playing.expectTexts(tab, ".unkept", []);
  context.diagnostic(`a gesture was put in and removed in ${Math.round(performance.now() - start)} ms`);
  await tab.close();
});
