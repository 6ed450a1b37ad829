// Which pair the player is with, as the address says, and what they've achieved so far.
import router
import storage
import ./colony
import ./game
import ./progress { Progress }

live saved = storage.slot("albatross-duet.progress", Progress {})
pub live progress = @saved.value

// The number of the pair that's on the shore.
pub var number = 1
pub live next_number = @progress.unmatched_after(@number)

// An address that names no pair leads to the first one that's still waiting.
task follow_address {
  restart on router.query("pair")

  asked_for = (router.query("pair") else "").to_int() else 0
  if colony.numbered(asked_for) is some(reunion) {
    @number = asked_for
    game.meet(reunion)
  } else {
    router.replace("?pair={@progress.unmatched_after(0) else 1}")
  }
}

pub fn visit(destination: Int) {
  if destination != @number { router.push("?pair={destination}") }
}

pub fn record_match(lessons: Int) {
  matched = @number
  @saved.change(it => it.record(matched, lessons))
}
