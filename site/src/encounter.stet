// A game together with the place where it's being played, so that the two can't come apart.
import ./lesson { Lesson }
import ./pair { is_accepted }
import ./place { Place }
import ./rehearsal { Rehearsal }
import ./reunion { Reunion }

pub type Encounter {
  pub readonly place: Place,
  pub readonly reunion: Reunion,
  pub readonly rehearsal: Rehearsal,
}
  // The birds are those that live at this place, and the game is played with their dances.
  claim @reunion == @place.reunion()
  claim @rehearsal.pair == @reunion.pair
  claim every method { @place == old @place }

pub fn Encounter.new(place: Place) -> Encounter {
  claim result.place == place and result.rehearsal.lessons.is_empty()

  reunion = place.reunion()
  Encounter { place, rehearsal: Rehearsal(reunion.pair), reunion }
}

pub fn Encounter.teach(edit self, lesson: Lesson) {
  spec before = old @rehearsal
  claim succeeds == is_accepted(lesson, before.duet.upper, before.duet.lower)
  claim if fails {
    identical(self, old self)
  } else {
    @rehearsal.lessons == before.lessons + [lesson]
  }

  @rehearsal.teach(lesson)
}

pub fn Encounter.start_over(edit self) {
  claim @rehearsal.lessons.is_empty()

  @rehearsal = Rehearsal(@reunion.pair)
}
