import ./solver

test "no pair can be matched in fewer lessons than its par" {
  set_time_limit(120s)
  pair = reunions[each(0..reunions.size)].pair
  expect solver.shortest(pair.opening, pair.par(), Int.max_value())?.size == pair.par()
}

test "every shore has five pairs, and within a shore the par never falls" {
  expect reunions.size == size
  for shore in Shore.all {
    pars = reunions.filter(it => it.shore == shore).map(it => it.pair.par())
    expect pars.size == 5 and pars == pars.sorted()
  }
}

test "after the first pair, it's never enough to drop everything" {
  for reunion in reunions[1..] {
    drops = Gesture.all.filter(it => not it.is_call).map(it => drop(it))
    expect not reunion.pair.opening.after_all(drops).is_matched()
  }
}
