// The made pairs that the player has played, with their results. They're kept in `:unsent`, which
// outlasts a crash.
import storage
import ./duet { Duet }
import ./entry { Entry }
import ./link { Link }
import ./rehearsal { Rehearsal }
import ./voyage

// The best count of the pair that's being played, if it's a made one.
pub var best_here: Int? = none

task follow_pair {
  restart on voyage.here

  read_best()
}

live other_tabs = storage.watch(entry.key_prefix, on.outside_change: read_best())

fn read_best() {
  @best_here = if voyage.here is some(:made(it)) { kept_for(it.pair.opening)?.best } else { none }
}

// Adds the pair if it's new, and credits the game if it's a match. Returns false if the browser
// wouldn't have it.
pub fn record(played: Link, game: Rehearsal) -> Bool {
  require game.opening == played.pair.opening
  claim before Storage.set(_, key, _) { key == entry.key_for(played.pair.opening) }

  earlier = kept_for(played.pair.opening)
  latest = entry.after_playing(earlier, played, game, Clock.now())
  if earlier == latest { return true }
  is_kept = Storage.set(:unsent, entry.key_for(played.pair.opening), latest.text())
  read_best()
  is_kept
}

pub fn newest_first() -> List<Entry> {
  var entries = List<Entry>()
  for key in Storage.keys(:unsent) {
    if key.starts_with(entry.key_prefix) { entries.push(kept_under(key) else continue) }
  }

  entries.sorted_by(it => it.joined).reversed()
}

fn kept_for(rows: Duet) -> Entry? { kept_under(entry.key_for(rows)) }

fn kept_under(key: Str) -> Entry? { entry.read_from(key, try Storage.get(:unsent, key)) }
