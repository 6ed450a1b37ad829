// What the player has achieved, which is kept in the browser.
import json { Json }
import ./colony
import ./duet { taught }
import ./encounter { Encounter }
import ./place { Place }
import ./wanderers { Temper }

pub type Feathers = Int where 0 <= it <= 3

// Any match earns a feather, one within two lessons of par earns two, and par earns all three.
pub fn feathers_for(lessons: Int, par: Size) -> Feathers {
  claim result >= 1
  claim (result >= 2) == (lessons - par <= 2)
  claim (result == 3) == (lessons <= par)

  if lessons <= par { 3 } else if lessons <= par + 2 { 2 } else { 1 }
}

// The fewest lessons in which each pair has been matched, by its `saved_number`.
pub type Progress { pub readonly best: Map<Int, Int> = Map() }
pub Progress is Json

// A pair of the colony is saved under its own number, and gentle-2 under 1002. The wanderers have
// no field of their own, since a tab that still has an earlier release would drop it at its next
// save. A made pair has no number, and its result isn't kept here.
fn saved_number(place: Place) -> Int? {
  match place {
    :colony(number) => number
    :sea(:gentle, number) => 1000 + number
    :sea(:lively, number) => 2000 + number
    :sea(:wild, number) => 3000 + number
    :made(_) => none
  }
}

pub fn Progress.new() -> Progress {
  claim result.best.is_empty()

  Progress {}
}

// The results in a saved text, without any count that no match could have made.
pub fn read_from(text: Str) -> Progress? {
  (json.try_decode<Progress>(text) else try whole_counts_in(text)).without_impossible()
}

// A count that isn't even an Int costs no other result either.
data LooseCounts is Json { best: List<(Int, F64?)> }

fn whole_counts_in(text: Str) -> Progress? {
  var found = Progress()
  for (number, count) in (try json.try_decode<LooseCounts>(text)).best {
    whole = count?.to_int() else continue
    if count == F64(whole) { found.record(number, whole) }
  }

  found
}

// A wanderer's par takes a search to find, so a count below that isn't caught.
fn Progress.without_impossible(self) -> Progress {
  claim every number: Int {
    least = if 1 <= number <= 20 { colony.reunions[number - 1].pair.par() } else { 1 }
    result.best.get(number)
      == if @best.get(number) is some(lessons) and lessons >= least { lessons } else { none }
  }

  var possible = self
  possible.best.retain((number, lessons) => {
    lessons >= if colony.Number.of(number) is some(it) { colony.numbered(it).pair.par() } else { 1 }
  })

  possible
}

pub fn Progress.best_at(self, place: Place) -> Int? {
  claim if place is :colony(number) { result == @best.get(number) }

  @best.get(try saved_number(place))
}

// This is the only way for another module to make a result.
pub fn Progress.credit(edit self, encounter: Encounter) {
  spec game = encounter.rehearsal
  claim every place: Place {
    earlier = (old self).best_at(place)
    if encounter.place == place and place is not :made(_) and game.duet.upper == game.duet.lower {
      @best_at(place) == min(game.lessons.size, earlier else game.lessons.size)
    } else {
      @best_at(place) == earlier
    }
  }

  // A result is never made up: that many lessons did match the pair that has that number.
  claim every number: Int {
    if @best.get(number) != (old @best).get(number) {
      saved_number(encounter.place) == number
        and @best.get(number) == game.lessons.size
        and taught(game.lessons, encounter.place.reunion().pair.opening.upper)
          == taught(game.lessons, encounter.place.reunion().pair.opening.lower)
    }
  }

  number = saved_number(encounter.place) else return
  if encounter.rehearsal.duet.is_matched() { @record(number, encounter.rehearsal.lessons.size) }
}

// Each pair's better result, of those in two copies.
pub fn Progress.combined_with(self, other: Progress) -> Progress {
  claim every number: Int {
    result.best.get(number) == better(@best.get(number), other.best.get(number))
  }

  var both = self
  for number, lessons in other.best {
    invariant every it: Int {
      both.best.get(it)
        == if _rest.has(it) { @best.get(it) } else { better(@best.get(it), other.best.get(it)) }
    }

    both.record(number, lessons)
  }

  both
}

spec fn better(one: Int?, other: Int?) -> Int? {
  lessons = one else return other
  min(lessons, other else lessons)
}

fn Progress.record(edit self, number: Int, lessons: Int) {
  claim @best.get(number) == min(lessons, (old @best).get(number) else lessons)

  // No other pair's result is made up or changed.
  claim every other: Int {
    other == number or @best.get(other) == (old @best).get(other)
  }

  // No result is ever lost, or replaced by a worse one.
  claim every other, earlier in old @best { @best.get(other) is some(now) and now <= earlier }

  @best[number] = min(lessons, @best.get(number) else lessons)
}

pub fn Progress.feathers(self, number: colony.Number) -> Feathers {
  claim result
    == if @best.get(number) is some(lessons) {
      feathers_for(lessons, colony.numbered(number).pair.par())
    } else {
      0
    }

  lessons = @best.get(number) else return 0
  feathers_for(lessons, colony.numbered(number).pair.par())
}

pub fn Progress.total_feathers(self) -> Int { colony.numbers.sum(number => @feathers(number)) }

pub fn Progress.matched_at_sea(self, temper: Temper) -> Int {
  wanderers.numbers.count(number => @best_at(:sea(temper, number)) is not none)
}

// The wanderers that a temper's button may lead to: those that are waiting, or else any.
pub fn Progress.choices_at_sea(self, temper: Temper) -> List<wanderers.Number> {
  spec are_all_matched = every it: wanderers.Number { @best_at(:sea(temper, it)) is not none }
  claim not result.is_empty()
  claim every it: wanderers.Number {
    result.has(it) == (are_all_matched or @best_at(:sea(temper, it)) is none)
  }

  // Every wanderer is in the list.
  prove every it: wanderers.Number { wanderers.numbers[it - 1] == it }
  waiting = wanderers.numbers.filter(number => @best_at(:sea(temper, number)) is none)
  if waiting.is_empty() { wanderers.numbers } else { waiting }
}

// The next pair that hasn't been matched, going round to the start if need be.
pub fn Progress.unmatched_after(self, number: Int) -> colony.Number? {
  claim (result is none) == every it in 1..=colony.size { @best.has(it) }
  claim if result is some(next) { not @best.has(next) }

  // It passes over no pair that's waiting.
  claim if result is some(next) {
    every it in 1..=colony.size {
      is_passed = if next > number { number < it < next } else { it > number or it < next }
      if is_passed { @best.has(it) }
    }
  }

  later = colony.numbers.first_where(it => it > number and not @best.has(it))
  later else colony.numbers.first_where(it => not @best.has(it))
}

// Where "Next pair" leads. It's none once the whole colony has been matched.
pub fn Progress.next_after(self, here: Place) -> Place? {
  claim match here {
    :colony(number) => result == @unmatched_after(number).map(it => Place.colony(it))
    :sea(temper, number) => result is some(:sea(next_temper, next))
      and next_temper == temper
      and next == if number == wanderers.last_number { 1 } else { number + 1 }
    :made(_) => result == @unmatched_after(0).map(it => Place.colony(it))
  }

  match here {
    :colony(number) => Place.colony(try @unmatched_after(number))
    :sea(temper, number) => Place.sea(temper, number % wanderers.last_number + 1)
    :made(_) => Place.colony(try @unmatched_after(0))
  }
}
