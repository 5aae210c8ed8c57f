fn two_pairs(budget: Size) -> Narrower {
  Narrower.new([Batch { start: 0, end: 2 }, Batch { start: 4, end: 6 }], budget)
}

test "batches are narrowed side by side, each by its own runs" {
  var narrower = two_pairs(100)
  expect narrower.next() == Trial { index: 0, positions: [0, 1] }
  expect narrower.next() == Trial { index: 1, positions: [4, 5] }
  expect narrower.next() is none
  expect narrower.finish(1, :failed) == [4, 5]
  expect narrower.finish(0, :passed) is none
  expect narrower.suspects() == [4, 5]
}

test "names stay suspects if the budget or an interruption keeps them from being cleared" {
  var narrower = two_pairs(1)
  expect narrower.next() is not none and narrower.next() is none
  expect narrower.finish(0, :unknown) is none
  expect narrower.suspects() == [0, 1, 4, 5]
}

test "batches take turns, so that one can't use up the budget" {
  var narrower = Narrower.new([Batch { start: 0, end: 8 }, Batch { start: 8, end: 16 }], 4)
  var turns = List<Size>()
  while narrower.next() is some(trial) {
    turns.push(trial.index)
    _ = narrower.finish(trial.index, :failed)
  }

  expect turns == [0, 1, 0, 1]
}
