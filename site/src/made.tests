import ./colony
import ./lesson { drop }
import ./samples { link_to }
import ./wanderers { Temper }

test "the search finds the par of every pair of the colony" {
  set_time_limit(120s)
  pair = colony.reunions[each(0..colony.size)].pair
  expect search(pair.opening)?.par() == pair.par()
}

test "the search finds the par of every wanderer, and each can be sent as a link" {
  set_time_limit(5m)
  temper = each(Temper.all)
  for number in wanderers.numbers {
    pair = wanderers.meet(temper, number).pair
    found = search(pair.opening) else panic("{temper.name}-{number} wasn't solved")
    expect found.par() == pair.par() and Link.of(found.opening, found.solution) is not none
  }
}

test "the search goes up to eight lessons, and no further" {
  expect search(Duet { upper: [:bow], lower: List.filled(7, :moo) })?.par() == 8
  expect search(Duet { upper: [:bow], lower: List.filled(8, :moo) }) is none
}

test "par is the fewest where the search finds it, and otherwise the maker's count" {
  padded = meet(link_to(samples.short_rows, [drop(:flap)] + samples.short_way))
  expect padded == meet(link_to(samples.short_rows, samples.short_way))
  expect padded.pair.par() == 3 and not padded.is_makers_par

  long = meet(link_to(samples.long_rows, samples.way_in_eleven))
  expect long.pair.par() == 11 and long.is_makers_par
}
