// Which pair the player is with, as the address says, and what they've achieved so far.
import router
import storage
import ./encounter { Encounter }
import ./game
import ./place { Place }
import ./progress { Progress }
import ./wanderers { Temper }

// Each result is saved twice. A browser that's killed can lose the latest writes to `saved`, and
// `spare` outlasts that, but it lacks the results from before there was one.
live saved = storage.slot("albatross-duet.progress", Progress())
live spare = storage.slot("albatross-duet.spare", Progress(), area: :unsent, shows_notice: false)
pub live progress = @saved.value.combined_with(@spare.value)

pub live here = game.encounter.place
pub live best = @progress.best_at(@here)
pub live next = @progress.next_after(@here)

// Whenever the page has settled, the game on screen is the one that the address names.
tested claim place.parse(router.query("pair") else "") == @here

// An address that names no pair leads to the first one that's still waiting.
task follow_address {
  restart on router.query("pair")

  if place.parse(router.query("pair") else "") is some(asked_for) {
    game.meet(asked_for)
  } else {
    router.replace("?pair={@progress.unmatched_after(0) else 1}")
  }
}

pub fn visit(destination: Place) {
  if destination != @here { router.push("?pair={destination.code()}") }
}

pub fn put_to_sea(temper: Temper) {
  choices = @progress.choices_at_sea(temper)
  visit(:sea(temper, choices[Random.below(choices.size)]))
}

pub fn record_match(encounter: Encounter) {
  @saved.change(it => it.credit(encounter))
  @spare.change(it => it.credit(encounter))
}
