// Which pair the player is with, as the address says, and what they've achieved so far.
import router
import storage
import ./encounter { Encounter }
import ./game
import ./place { Place }
import ./progress { Progress }
import ./wanderers { Temper }

live saved = storage.slot("albatross-duet.progress", Progress())
pub live progress = @saved.value

pub live here = game.encounter.place
pub live next = @progress.next_after(@here)

// Whenever the page has settled, the game on screen is the one that the address names.
tested claim place.parse(router.query("pair") else "") == @here

// An address that names no pair leads to the first one that's still waiting.
task follow_address {
  restart on router.query("pair")

  if place.parse(router.query("pair") else "") is some(asked_for) {
    game.meet(asked_for)
  } else {
    router.replace("?pair={@progress.unmatched_after(0) else 1}")
  }
}

pub fn visit(destination: Place) {
  if destination != @here { router.push("?pair={destination.code()}") }
}

pub fn put_to_sea(temper: Temper) { visit(:sea(temper, Random.below(wanderers.last_number) + 1)) }

// A match at sea changes nothing, so it needn't be saved.
pub fn record_match(encounter: Encounter) {
  if encounter.place is :colony(_) { @saved.change(it => it.credit(encounter)) }
}
