// What the player has achieved, which is kept in the browser.
import json { Json }
import ./colony

pub type Feathers = Int where 0 <= it <= 3

// Any match earns a feather, one within two lessons of par earns two, and par earns all three.
pub fn feathers_for(lessons: Int, par: Size) -> Feathers {
  if lessons <= par { 3 } else if lessons <= par + 2 { 2 } else { 1 }
}

// The fewest lessons in which each pair of the colony has been matched, by the pair's number.
pub data Progress { best: Map<Int, Int> = Map() }
pub Progress is Json

pub fn Progress.record(edit self, number: Int, lessons: Int) {
  claim @best.get(number) == min(lessons, (old @best).get(number) else lessons)

  // No result is ever lost, or replaced by a worse one.
  claim every other, earlier in old @best { @best.get(other) is some(now) and now <= earlier }

  @best[number] = min(lessons, @best.get(number) else lessons)
}

pub fn Progress.feathers(self, number: colony.Number) -> Feathers {
  lessons = @best.get(number) else return 0
  feathers_for(lessons, colony.numbered(number).pair.par())
}

pub fn Progress.total_feathers(self) -> Int { colony.numbers.sum(number => @feathers(number)) }

// The next pair that hasn't been matched, going round to the start if need be.
pub fn Progress.unmatched_after(self, number: Int) -> colony.Number? {
  waiting = colony.numbers.filter(it => not @best.has(it))
  waiting.first_where(it => it > number) else waiting.first()
}
