// Runs one batch at a time through a checker that rejects the `bad` names, and lists the runs.
fn runs_of(packed: [Batch], budget: Size, bad: [Int]) -> Text {
  var splitter = Splitter.new(packed, budget)
  while splitter.next() is some(batch) {
    _ = splitter.finish(batch, if bad.any(name => batch.has(name)) { :failed } else { :passed })
  }

  splitter.runs.map(run => "{run.batch.start}..{run.batch.end} {run.outcome}").join(", ")
}

fn batch(start: Size, end: Size) -> Batch { Batch { start, end } }

test "a failing batch is halved until its bad name is alone" {
  expect runs_of([batch(0, 5)], 100, [3])
    == "0..5 failed, 0..2 passed, 2..5 failed, 2..3 passed, 3..5 failed, 3..4 failed, 4..5 passed"
}

test "every batch runs once, even with no budget for a split" {
  expect runs_of([batch(0, 2), batch(2, 4)], each(0, 1), [0]) == "0..2 failed, 2..4 passed"
}

test "a small budget isolates one name, instead of half isolating two" {
  expect runs_of([batch(0, 4)], 4, [0, 3])
    == "0..4 failed, 0..2 failed, 0..1 failed, 1..2 passed, 2..4 failed"
}

test "a run whose outcome is unknown isn't repeated" {
  var splitter = Splitter.new([batch(0, 4)], 100)
  expect splitter.next() == batch(0, 4)
  expect not splitter.finish(batch(0, 4), :unknown)
  expect splitter.next() is none
}

test "batches that run together can't overspend the budget" {
  var splitter = Splitter.new([batch(0, 2), batch(2, 4)], 3)
  expect splitter.next() == batch(0, 2) and splitter.next() == batch(2, 4)
  expect splitter.finish(batch(2, 4), :failed)
  expect not splitter.finish(batch(0, 2), :failed)
  expect splitter.budget_left() == 1
}
