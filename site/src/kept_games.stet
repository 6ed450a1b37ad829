// Keeps each pair's unfinished game in `:local`, and notices when another page has changed it.
import ./colony
import ./duet { Duet }
import ./encounter { Encounter }
import ./lesson { Lesson }
import ./place { Place }
import ./unfinished

// The lessons that were kept for the pair on screen, when this page last took them up or saved
// them.
var last_seen = List<Lesson>()

// The lessons to go on from, for a pair that's coming on screen.
pub fn take_up(met: Encounter) -> List<Lesson> {
  @last_seen = lessons_at(met.place, met.rehearsal.opening)
  @last_seen
}

// The same for the pair that's on screen already, but none unless another page has changed them.
pub fn take_up_if_changed(met: Encounter) -> List<Lesson>? {
  earlier = copy @last_seen
  kept = take_up(met)
  if kept == earlier { none } else { kept }
}

// Takes the place of whatever was kept for this pair. Returns false if the browser wouldn't have
// it.
pub fn keep(met: Encounter) -> Bool {
  claim before Storage.set(_, key, _) { key == unfinished.key_for(met.place) }

  is_kept = Storage.set(:local, unfinished.key_for(met.place), unfinished.text_for(met.rehearsal))
  if is_kept { @last_seen = unfinished.lessons_to_keep(met.rehearsal) }
  is_kept
}

// It's given the pair's opening rows, since a wanderer takes a search to make.
pub fn has_game(place: Place, opening: Duet) -> Bool { not lessons_at(place, opening).is_empty() }

pub fn unfinished_in_colony() -> List<colony.Number> {
  colony.numbers.filter(it => has_game(:colony(it), colony.numbered(it).pair.opening))
}

fn lessons_at(place: Place, opening: Duet) -> List<Lesson> {
  unfinished.lessons_in(Storage.get(:local, unfinished.key_for(place)) else return [], opening)
}
