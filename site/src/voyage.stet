// Which pair the player is with, as the address says, and the ways to go to another.
import router
import worker
import ./encounter { Encounter }
import ./game
import ./kept_results
import ./made
import ./maker
import ./place { Parameter, Place }
import ./wanderers { Temper }

pub live here = game.encounter?.place

pub live next = if @here is some(it) { kept_results.progress.next_after(it) } else { none }

// The maker's address has the code of the pair that it was opened from.
live is_making = router.query("draft") is not none
pub live origin = place.parse(router.query("draft") else "")

// An address that has both means the made pair.
live parameter: Parameter = if router.query(Parameter.made.name) is none { :pair } else { :made }

pub live addressed = if @is_making {
  none
} else {
  place.named_by(@parameter.name, router.query(@parameter.name) else "")
}

// A made pair is `opening` while its rows are searched for its par. The maker is either `editing`
// the draft, or `teaching` it.
pub type Screen = game | opening | editing | teaching

pub live screen: Screen = if @here is not none {
  :game
} else if not @is_making {
  :opening
} else if maker.is_teaching {
  :teaching
} else {
  :editing
}

// Whenever the page has settled, the game on screen is the one that the address names.
tested claim match @screen {
  :game => @addressed == @here
  :opening => @addressed is some(:made(it)) and it.pair.opening == game.duet
  :editing => game.duet == maker.rows
  :teaching => game.rehearsal.opening == maker.rows and maker.can_teach
}

// The address before this one was a damaged link.
var was_link_damaged = false

// An address that names no pair leads to the first one that's still waiting.
task follow_address {
  restart on Parameter.all.map(it => router.query(it.name)), @is_making

  after_damaged_link = replace(edit @was_link_damaged, false)
  if @is_making { return maker.open() }
  name = @parameter.name
  asked_for = place.named_by(name, router.query(name) else "") else {
    @was_link_damaged = @parameter == :made
    return router.replace(Place.colony(kept_results.progress.unmatched_after(0) else 1).address())
  }

  var searched: Encounter? = none
  if asked_for is :made(it) {
    game.show_unplaced(made.couple_for(it.pair.opening), it.pair.opening)
    searched = await worker.run(() => Encounter(asked_for))
  }

  // A browser that can't start a worker has to wait for a made pair's search instead.
  met = if searched is some(it) and it.place == asked_for { it } else { Encounter(asked_for) }
  game.meet(met, after_damaged_link)
}

// Back and Forward can show a page just as it was left, without loading it, though moves have been
// made since. Switching between tabs doesn't send this event.
task follow_return {
  loop {
    await Window.wait_for(["pageshow"])
    game.catch_up()
    maker.catch_up()
  }
}

pub fn visit(destination: Place) {
  if @addressed != destination { router.push(destination.address()) }
}

pub fn visit_maker() {
  if @addressed is some(it) { router.push("?draft={it.code()}") } else { maker.stop_teaching() }
}

pub fn put_to_sea(temper: Temper) {
  choices = kept_results.progress.choices_at_sea(temper)
  visit(:sea(temper, choices[Random.below(choices.size)]))
}
