// Which pair the player is with, as the address says, what they've achieved so far, and the games
// that they've left unfinished.
import router
import storage
import ./colony
import ./duet { Duet }
import ./encounter { Encounter }
import ./game
import ./lesson { Lesson }
import ./place { Place }
import ./progress { Progress }
import ./unfinished
import ./wanderers { Temper }

// Each result is saved twice. A browser that's killed can lose the latest writes to `saved`, and
// `spare` outlasts that, but it lacks the results from before there was one.
live saved = storage.slot("albatross-duet.progress", Progress())
live spare = storage.slot("albatross-duet.spare", Progress(), area: :unsent, shows_notice: false)
pub live progress = @saved.value.combined_with(@spare.value)

pub live here = game.encounter.place
pub live best = @progress.best_at(@here)
pub live next = @progress.next_after(@here)

// Whenever the page has settled, the game on screen is the one that the address names.
tested claim place.parse(router.query("pair") else "") == @here

// An address that names no pair leads to the first one that's still waiting.
task follow_address {
  restart on router.query("pair")

  if place.parse(router.query("pair") else "") is some(asked_for) {
    game.meet(asked_for)
  } else {
    router.replace("?pair={@progress.unmatched_after(0) else 1}")
  }
}

pub fn visit(destination: Place) {
  if destination != @here { router.push("?pair={destination.code()}") }
}

pub fn put_to_sea(temper: Temper) {
  choices = @progress.choices_at_sea(temper)
  visit(:sea(temper, choices[Random.below(choices.size)]))
}

pub fn record_match(encounter: Encounter) {
  @saved.change(it => it.credit(encounter))
  @spare.change(it => it.credit(encounter))
}

// Takes the place of whatever was kept for this pair. Returns false if the browser wouldn't have
// it.
pub fn keep_game(encounter: Encounter) -> Bool {
  claim before Storage.set(_, key, _) { key == unfinished.key_for(encounter.place) }

  Storage.set(:local, unfinished.key_for(encounter.place), unfinished.text_for(encounter.rehearsal))
}

// The lessons of the game that's kept for a place. It's given that pair's opening rows, since a
// wanderer takes a search to make.
pub fn kept_lessons(place: Place, opening: Duet) -> List<Lesson> {
  unfinished.lessons_in(Storage.get(:local, unfinished.key_for(place)) else return [], opening)
}

pub fn unfinished_in_colony() -> List<colony.Number> {
  colony.numbers.filter(
    it => not kept_lessons(:colony(it), colony.numbered(it).pair.opening).is_empty()
  )
}
