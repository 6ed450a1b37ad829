test "feathers fall away as the lessons pass par" {
  expect [4, 5, 6, 7, 30].map(lessons => feathers_for(lessons, 4)) == [3, 2, 2, 1, 1]
}

test "the total counts each pair's best, and nothing that isn't a pair" {
  var progress = Progress {}
  progress.record(2, 9)
  progress.record(2, 3)
  progress.record(2, 8)
  progress.record(1, 1)
  progress.record(99, 1)
  expect progress.total_feathers() == 5
}

test "the next pair is the first one waiting, going round from the last" {
  var progress = Progress {}
  for number in [1, 3, 4, 20] { progress.record(number, 9) }
  expect [0, 2, 19].map(number => progress.unmatched_after(number)) == [some(2), some(5), some(2)]
  for number in 1..=20 { progress.record(number, 9) }
  expect progress.unmatched_after(7) is none
}

test "only a match is credited, and to its own pair" {
  var progress = Progress(), encounter = Encounter(:colony(4))
  for lesson in copy encounter.reunion.pair.solution {
    progress.credit(encounter)
    expect progress.best.is_empty()
    encounter.teach(lesson)
  }

  progress.credit(encounter)
  expect progress.best.keys() == [4] and progress.best.get(4) == 3
}

// Results are saved under these numbers, so they can never change.
test "a wanderer's match is credited to it alone, even where another has the same rows" {
  var progress = Progress()
  places: List<Place> = [:sea(:gentle, 62), :sea(:lively, 1), :sea(:wild, 200)]
  for place in places {
    var encounter = Encounter(place)
    for lesson in copy encounter.reunion.pair.solution { encounter.teach(lesson) }
    progress.credit(encounter)
    expect progress.best_at(place) == encounter.reunion.pair.par()
  }

  expect progress.best.keys() == [1062, 2001, 3200] and progress.total_feathers() == 0
  expect progress.best_at(:sea(:gentle, 166)) is none
}

test "two copies combine into each pair's better result" {
  var one = Progress {}, other = Progress {}
  for (number, lessons) in [(1, 1), (2, 9), (3, 4)] { one.record(number, lessons) }
  for (number, lessons) in [(1, 5), (2, 2), (20, 8)] { other.record(number, lessons) }
  both = one.combined_with(other)
  expect [1, 2, 3, 4, 20].map(it => both.best.get(it)) == [some(1), some(2), some(4), none, some(8)]
}

test "whatever is saved reads back" (results: List<(u8, u8)>) {
  var progress = Progress()
  for (number, extra) in results { progress.record(number, 8 + Int(extra)) }
  expect read_from(json.encode(progress)) == progress
}

test "a damaged count costs no other result" {
  damaged = each("-5", "0", "1", "0.5", "-1e99", "2.5", "null")
  found = read_from(`{"best":[[1,1],[2,` + damaged + "],[3,3],[1002,1],[1003,0]]}")
  expect found?.best.keys() == [1, 3, 1002] and found?.best.values() == [1, 3, 1]
}
