test "every wanderer can be met, starts with a clash, and is as hard as its temper says" {
  set_time_limit(5m)
  temper = each(Temper.gentle, Temper.lively, Temper.wild)
  for number in 1..=last_number {
    pair = meet(temper, number).pair
    expect pair.opening.unison() == 0 and temper.least_par <= pair.par() <= temper.most_par
  }
}

test "a number always gives the same pair, and other numbers give others" {
  expect meet(:lively, 7) == meet(:lively, 7)
  expect Set.of(List.filled_by(50, i => meet(:lively, i + 1).pair.opening)).size == 50
}
