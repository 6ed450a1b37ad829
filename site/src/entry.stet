// What's kept of a pair that has joined "Your pairs", and how that's written down.
import json { Json }
import ./duet { Duet }
import ./link { Link }
import ./rehearsal { Rehearsal }

// `best` is the fewest lessons in which the player has matched it.
pub type Entry { pub readonly link: Link, pub readonly joined: Moment, pub readonly best: Int? }
  // Its rows differ, so a match takes a lesson at least.
  claim if @best is some(count) { count >= 1 }

pub fn Entry.rows(self) -> read Duet { @link.pair.opening }

// A pair's entry once `game` has been played by this link. It's the only way to make a result.
pub fn after_playing(earlier: Entry?, played: Link, game: Rehearsal, now: Moment) -> Entry {
  require game.opening == played.pair.opening
  require earlier is none or earlier?.link.pair.opening == played.pair.opening
  claim result.link.pair.opening == played.pair.opening
  claim result.joined == (earlier?.joined else now)
  claim if game.duet.upper == game.duet.lower {
    result.best == min(game.lessons.size, earlier?.best else game.lessons.size)
  } else {
    result.best == earlier?.best
  }

  var entry = earlier else Entry { link: played, joined: now, best: none }
  if played.pair.par() < entry.link.pair.par() { entry.link = played }
  if game.duet.is_matched() {
    entry.best = min(game.lessons.size, entry.best else game.lessons.size)
  }

  entry
}

data KeptPair { code: Text, joined_ms: Int, best: Int? }
KeptPair is Json { is_saved = true }

pub const key_prefix = "albatross-duet.made."

// Each pair has a key of its own, so that neither saving it nor damage to it can touch another.
pub fn key_for(rows: Duet) -> Text { "{key_prefix}{link.rows_code(rows)}" }

pub proof fn keys_differ(one: Duet, other: Duet) {
  claim if key_for(one) == key_for(other) { one == other }

  link.rows_codes_differ(one, other)
}

pub fn Entry.text(self) -> Text {
  json.encode(KeptPair { code: @link.code(), joined_ms: @joined.ms(), best: @best })
}

// The entry in the text that's kept under `key`, unless it's damaged or is another pair's. A count
// that no match could have made is left out.
pub fn read_from(key: Str, text: Str) -> Entry? {
  claim if result is some(entry) { key_for(entry.link.pair.opening) == key }

  kept = try json.try_decode<KeptPair>(text)
  entry = Entry {
    link: try link.parse(kept.code),
    joined: try Moment.checked_from_ms(kept.joined_ms),
    best: if kept.best is some(count) and count >= 1 { count } else { none },
  }

  if key_for(entry.rows()) == key { entry } else { none }
}
