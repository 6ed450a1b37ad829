test "feathers fall away as the lessons pass par" {
  expect [4, 5, 6, 7, 30].map(lessons => feathers_for(lessons, 4)) == [3, 2, 2, 1, 1]
}

test "the total counts each pair's best, and nothing that isn't a pair" {
  var progress = Progress {}
  progress.record(2, 9)
  progress.record(2, 3)
  progress.record(2, 8)
  progress.record(1, 1)
  progress.record(99, 1)
  expect progress.total_feathers() == 5
}

test "the next pair is the first one waiting, going round from the last" {
  var progress = Progress {}
  for number in [1, 3, 4, 20] { progress.record(number, 9) }
  expect [0, 2, 19].map(number => progress.unmatched_after(number)) == [some(2), some(5), some(2)]
  for number in 1..=20 { progress.record(number, 9) }
  expect progress.unmatched_after(7) is none
}
