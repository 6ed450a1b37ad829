// A game together with the place where it's being played, so that the two can't come apart.
import ./lesson { Lesson }
import ./made
import ./pair { can_match, is_accepted }
import ./place { Place }
import ./rehearsal { Rehearsal }
import ./reunion { Reunion }

pub type Encounter {
  pub readonly place: Place,
  pub readonly reunion: Reunion,
  pub readonly rehearsal: Rehearsal,
}
  // The birds are those that live at this place, and the game is played with their dances.
  claim @reunion == @place.reunion()
  claim @rehearsal.opening == @reunion.pair.opening
  // A made pair has its link's rows. Its par is the search's, or failing that its maker's.
  claim if @place is :made(it) {
    found = made.search(it.pair.opening)
    @reunion.pair.opening == it.pair.opening
      and @reunion.pair == (found else it.pair)
      and @reunion.is_makers_par == (found is none)
  }
  // Any other par is the fewest. For the colony, that's left to a test.
  claim @place is :colony(_) or @reunion.is_makers_par or @reunion.pair.has_true_par()
  // Nobody can beat a true par, either with the lessons so far or with any that may follow.
  claim if @reunion.pair.has_true_par() and @rehearsal.duet.upper == @rehearsal.duet.lower {
    @rehearsal.lessons.size >= @reunion.pair.par()
  }
  claim if @reunion.pair.has_true_par() {
    to_spare = @reunion.pair.par() - @rehearsal.lessons.size - 1
    not can_match(@rehearsal.duet.upper, @rehearsal.duet.lower, to_spare)
  }
  claim every method { @place == old @place }

pub fn Encounter.new(place: Place) -> Encounter {
  claim result.place == place and result.rehearsal.lessons.is_empty()

  reunion = place.reunion()
  Encounter { place, rehearsal: Rehearsal(reunion.pair.opening), reunion }
}

pub fn Encounter.teach(edit self, lesson: Lesson) {
  spec before = old @rehearsal
  claim succeeds == is_accepted(lesson, before.duet.upper, before.duet.lower)
  claim if fails {
    identical(self, old self)
  } else {
    @rehearsal.lessons == before.lessons + [lesson]
  }

  @rehearsal.teach(lesson)
}

pub fn Encounter.start_over(edit self) {
  claim @rehearsal.lessons.is_empty()

  @rehearsal = Rehearsal(@reunion.pair.opening)
}

// How a match compares with par.
pub type Standing = over_par | fewest | level_with_maker | beat_maker

pub fn Encounter.standing(self) -> Standing? {
  spec count = @rehearsal.lessons.size
  spec rows = @rehearsal.opening
  claim (result is none) == (@rehearsal.duet.upper != @rehearsal.duet.lower)
  claim if result is not none { (result == :over_par) == (count > @reunion.pair.par()) }
  claim if result is not none and @place is :made(it) {
    (result == :beat_maker) == (made.search(rows) is none and count < it.pair.solution.size)
  }

  // A count is called the fewest only if it is. The colony's pars are left to a test.
  claim if result == :fewest and (@place is not :colony(_) or @reunion.pair.has_true_par()) {
    not can_match(rows.upper, rows.lower, count - 1)
  }

  if not @rehearsal.duet.is_matched() { return none }
  to_spare = @reunion.pair.par() - @rehearsal.lessons.size
  if to_spare < 0 { return :over_par }
  if not @reunion.is_makers_par { return :fewest }
  if to_spare == 0 { :level_with_maker } else { :beat_maker }
}
