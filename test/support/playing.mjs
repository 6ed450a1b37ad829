// Steps and questions that the scripts share. Each takes a tab from `openTab`.
import assert from "node:assert/strict";
import { setTimeout as pause } from "node:timers/promises";
import { isDeepStrictEqual } from "node:util";

// Asks until the answer is one that's wanted, and returns the last. Each try takes 20 ms or more.
export async function poll(ask, isWanted, limit = 500) {
  for (let tries = 1; ; tries++) {
    await pause(20);
    const answer = await ask();
    if (isWanted(answer) || tries === limit) return answer;
  }
}

function clickIfThere(label) {
  const button = [...document.querySelectorAll("button:enabled")]
    .find((it) => (it.ariaLabel ?? it.textContent.trim()) === label);
  button?.click();
  return button !== undefined;
}

// Waits for each button in turn, and presses it.
export async function press(tab, ...labels) {
  for (const label of labels) {
    const wasThere = await poll(() => tab.run(clickIfThere, label), Boolean, 1000);
    assert.ok(wasThere, `there's no button called ${label}`);
  }
}

// The buttons for a lesson.
export const add = (added, target) => [`Choose ${target}`, `Add ${added} before every ${target}`];
export const drop = (target) => [`Choose ${target}`, `Drop every ${target}`];

// The buttons for the lessons that put these calls in the place of `target`.
export const replace = (target, calls) => [...calls.flatMap((it) => add(it, target)), ...drop(target)];

export const texts = (tab, selector) =>
  tab.run((selector) => [...document.querySelectorAll(selector)].map((it) => it.textContent), selector);

// Waits for the elements that `selector` finds to have these texts.
export async function expectTexts(tab, selector, expected) {
  const found = await poll(() => texts(tab, selector), (it) => isDeepStrictEqual(it, expected));
  assert.deepEqual(found, expected);
}

// A draft that's beyond the search, and the eleven lessons by which its maker matches it.
export const draft = {
  address: "?draft=142-567547676-1111122222-5675176762",
  upper: ["Bow", "Flap", "Clack"],
  lower: ["Moo", "Whinny", "Whistle", "Moo", "Flap", "Whistle", "Whinny", "Whistle", "Whinny"],
  lessons: [
    ...drop("Flap"),
    ...replace("Bow", ["Moo", "Whinny", "Whistle", "Moo"]),
    ...replace("Clack", ["Whistle", "Whinny", "Whistle", "Whinny"]),
  ],
  link: "?made=142-567547676-41111122222-45675176762",
};

// The button's label goes on to name the birds.
export async function copyIn(tab) {
  await expectTexts(tab, ".name-upper", ["Upper"]);
  const labels = (await texts(tab, "button")).map((it) => it.trim());
  await press(tab, labels.find((it) => it.startsWith("Copy in")));
}

export async function expectDraftRows(tab) {
  await expectTexts(tab, ".places-upper .token", draft.upper);
  await expectTexts(tab, ".places-lower .token", draft.lower);
}

export async function expectSolvedDraft(tab) {
  await expectDraftRows(tab);
  await expectTexts(tab, ".commentary", ["It can be done in 11."]);
  await expectTexts(tab, ".address", [`${await tab.run(() => location.origin)}/${draft.link}`]);
}
