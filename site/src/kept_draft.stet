// Keeps the draft and its maker's solutions in `:unsent`, which outlasts a crash. A change that
// can't be saved yet is held here, until it can be or until something later has been kept.
import ./draft { Draft, Part, key_for }
import ./duet { Duet }
import ./earlier_draft
import ./link { Link }

// `instead_of` is what storage had when the change was made.
data Held { text: Text, instead_of: Text? }

var held = Map<Part, Held>()

// Whatever a crash took is back in storage. Until then, a save could overwrite it unseen.
pub var is_recovered = false

// The browser wouldn't keep a change.
pub live has_failed = @is_recovered and not @held.is_empty()

// Storage takes its calls in order, so any that waits is answered only after the recovery.
// test/crash.mjs tries that. A browser that never answers still gets the draft in the end.
task recover {
  await race(() => { _ = await Storage.get_file(draft.key_prefix) }, () => await sleep(10s))
  @is_recovered = true
  save_held()
}

pub fn latest() -> Draft {
  var found = Draft()
  found.set_rows(draft.rows_in(text_of(:rows)) else earlier_draft.rows() else draft.no_rows)
  found.recall(solutions_for(found.rows))
  found
}

// Those that may be for these rows, with the latest first.
pub fn solutions_for(rows: Duet) -> List<Link> {
  [link.parse(text_of(:solution(rows))), earlier_draft.solution()].filter_map(it => it)
}

pub fn keep_rows(rows: Duet) { keep(:rows, draft.text_for(rows)) }

pub fn keep_solution(taught: Link) { keep(:solution(taught.pair.opening), taught.code()) }

fn keep(part: Part, text: Str) {
  @held[part] = Held { text, instead_of: stored(part) }
  if @is_recovered { save_held() }
}

pub fn save_held() {
  claim before Storage.set(_, key, _) {
    any part: Part { key == key_for(part) }
  }

  drop_overtaken()
  for part, it in copy @held {
    if Storage.set(:unsent, key_for(part), it.text) { _ = @held.swap_remove(part) }
  }
}

// Gives up each held change that something later has been kept in place of, and so its warning.
pub fn drop_overtaken() { @held.retain((part, it) => not it.is_overtaken(part)) }

fn Held.is_overtaken(self, part: Part) -> Bool { @instead_of != stored(part) }

fn text_of(part: Part) -> Text {
  if @held.get(part) is some(it) and not it.is_overtaken(part) { return it.text }
  stored(part) else ""
}

fn stored(part: Part) -> Text? { Storage.get(:unsent, key_for(part)) }
