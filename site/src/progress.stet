// What the player has achieved, which is kept in the browser.
import json { Json }
import ./colony
import ./duet { taught }
import ./encounter { Encounter }
import ./place { Place }
import ./wanderers

pub type Feathers = Int where 0 <= it <= 3

// Any match earns a feather, one within two lessons of par earns two, and par earns all three.
pub fn feathers_for(lessons: Int, par: Size) -> Feathers {
  claim result >= 1
  claim (result >= 2) == (lessons - par <= 2)
  claim (result == 3) == (lessons <= par)

  if lessons <= par { 3 } else if lessons <= par + 2 { 2 } else { 1 }
}

// The fewest lessons in which each pair of the colony has been matched, by the pair's number.
pub type Progress { pub readonly best: Map<Int, Int> = Map() }
pub Progress is Json

pub fn Progress.new() -> Progress {
  claim result.best.is_empty()

  Progress {}
}

// This is the only way for another module to make a result. Only the colony's are kept.
pub fn Progress.credit(edit self, encounter: Encounter) {
  spec game = encounter.rehearsal
  claim every number in 1..=colony.size {
    earlier = (old @best).get(number)
    if encounter.place == :colony(number) and game.duet.upper == game.duet.lower {
      @best.get(number) == min(game.lessons.size, earlier else game.lessons.size)
    } else {
      @best.get(number) == earlier
    }
  }

  // A result is never made up: that many lessons did match the pair that has that number.
  claim every number: Int {
    if @best.get(number) != (old @best).get(number) {
      1 <= number <= colony.size
        and @best.get(number) == game.lessons.size
        and taught(game.lessons, colony.reunions[number - 1].pair.opening.upper)
          == taught(game.lessons, colony.reunions[number - 1].pair.opening.lower)
    }
  }

  if encounter.place is :colony(number) and encounter.rehearsal.duet.is_matched() {
    @record(number, encounter.rehearsal.lessons.size)
  }
}

// Each pair's better result, of those in two copies.
pub fn Progress.combined_with(self, other: Progress) -> Progress {
  claim every number in 1..=colony.size {
    result.best.get(number) == better(@best.get(number), other.best.get(number))
  }

  var both = self
  for number in 1..=colony.size {
    invariant every it in 1..=colony.size {
      both.best.get(it)
        == if it < number { better(@best.get(it), other.best.get(it)) } else { @best.get(it) }
    }

    if other.best.get(number) is some(lessons) { both.record(number, lessons) }
  }

  both
}

spec fn better(one: Int?, other: Int?) -> Int? {
  lessons = one else return other
  min(lessons, other else lessons)
}

fn Progress.record(edit self, number: Int, lessons: Int) {
  claim @best.get(number) == min(lessons, (old @best).get(number) else lessons)

  // No other pair's result is made up or changed.
  claim every other: Int {
    other == number or @best.get(other) == (old @best).get(other)
  }

  // No result is ever lost, or replaced by a worse one.
  claim every other, earlier in old @best { @best.get(other) is some(now) and now <= earlier }

  @best[number] = min(lessons, @best.get(number) else lessons)
}

pub fn Progress.feathers(self, number: colony.Number) -> Feathers {
  claim result
    == if @best.get(number) is some(lessons) {
      feathers_for(lessons, colony.numbered(number).pair.par())
    } else {
      0
    }

  lessons = @best.get(number) else return 0
  feathers_for(lessons, colony.numbered(number).pair.par())
}

pub fn Progress.total_feathers(self) -> Int { colony.numbers.sum(number => @feathers(number)) }

// The next pair that hasn't been matched, going round to the start if need be.
pub fn Progress.unmatched_after(self, number: Int) -> colony.Number? {
  claim (result is none) == every it in 1..=colony.size { @best.has(it) }
  claim if result is some(next) { not @best.has(next) }

  // It passes over no pair that's waiting.
  claim if result is some(next) {
    every it in 1..=colony.size {
      is_passed = if next > number { number < it < next } else { it > number or it < next }
      if is_passed { @best.has(it) }
    }
  }

  later = colony.numbers.first_where(it => it > number and not @best.has(it))
  later else colony.numbers.first_where(it => not @best.has(it))
}

// Where "Next pair" leads. It's none once the whole colony has been matched.
pub fn Progress.next_after(self, here: Place) -> Place? {
  claim match here {
    :colony(number) => result == @unmatched_after(number).map(it => Place.colony(it))
    :sea(temper, number) => result is some(:sea(next_temper, next))
      and next_temper == temper
      and next == if number == wanderers.last_number { 1 } else { number + 1 }
  }

  match here {
    :colony(number) => Place.colony(try @unmatched_after(number))
    :sea(temper, number) => Place.sea(temper, number % wanderers.last_number + 1)
  }
}
