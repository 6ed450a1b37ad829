import ./colony
import ./pair { refusal }
import ./wanderers

const plenty = 1_000_000
const bow_for_two_calls = Duet { upper: [:bow], lower: [:moo, :whinny] }

// Tries every run of lessons that the game accepts, with none of the solver's shortcuts.
fn can_match_within(duet: Duet, depth: Int) -> Bool {
  if duet.upper == duet.lower { return true }
  if depth == 0 { return false }
  for target in Gesture.all.filter(it => not it.is_call) {
    others = Gesture.all.filter(it => it != target)
    for lesson in others.map(it => add(it, target)) + [drop(target)] {
      if refusal(duet, lesson) is none and can_match_within(duet.after(lesson), depth - 1) {
        return true
      }
    }
  }

  false
}

test "it turns one gesture into two calls" {
  expect shortest(bow_for_two_calls, 5, plenty) == [add(:moo, :bow), add(:whinny, :bow), drop(:bow)]
  expect shortest(bow_for_two_calls, 2, plenty) is none
}

test "it gives up when its effort is spent" { expect shortest(bow_for_two_calls, 5, 3) is none }

test "a matched duet needs no lessons" {
  expect shortest(Duet { upper: [:moo], lower: [:moo] }, 0, plenty) == []
}

type ShortRow = List<Gesture> where it.size <= 5

test "it needs as many lessons as a plain search" (upper: ShortRow, lower: ShortRow) {
  set_time_limit(120s)
  duet = Duet { upper, lower }
  fewest = [0, 1, 2, 3].first_where(depth => can_match_within(duet, depth))
  expect shortest(duet, 3, plenty)?.size == fewest
}

// Random rows are mostly hopeless, so these are the cases in which the shortcuts matter.
test "a plain search can't beat par with the easier pairs either" {
  set_time_limit(120s)
  gentle = List.filled_by(20, i => wanderers.meet(:gentle, i + 1))
  for reunion in (colony.reunions + gentle).filter(it => it.pair.par() <= 5) {
    expect not can_match_within(reunion.pair.opening, reunion.pair.par() - 1)
  }
}
