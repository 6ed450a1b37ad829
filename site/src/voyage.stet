// Which pair the player is with, as the address says, and what they've achieved so far.
import router
import storage
import ./game
import ./place { Place }
import ./progress { Progress }
import ./wanderers { Temper }

live saved = storage.slot("albatross-duet.progress", Progress {})
pub live progress = @saved.value

pub var here = Place.colony(1)
pub live next = @progress.next_after(@here)

// An address that names no pair leads to the first one that's still waiting.
task follow_address {
  restart on router.query("pair")

  if place.parse(router.query("pair") else "") is some(asked_for) {
    @here = asked_for
    game.meet(asked_for.reunion())
  } else {
    router.replace("?pair={@progress.unmatched_after(0) else 1}")
  }
}

pub fn visit(destination: Place) {
  if destination != @here { router.push("?pair={destination.code()}") }
}

pub fn put_to_sea(temper: Temper) { visit(:sea(temper, Random.below(wanderers.last_number) + 1)) }

// Only the colony's results are kept.
pub fn record_match(lessons: Int) {
  :colony(number) = copy @here else return
  @saved.change(it => it.record(number, lessons))
}
