import ./splitting { Outcome }

fn ran(start: Size, end: Size, outcome: Outcome) -> Run {
  Run { batch: Batch { start, end }, outcome, was_split: false }
}

test "a name is bad only if it failed alone" {
  runs = [ran(0, 1, :failed), ran(1, 3, :failed), ran(3, 4, :unknown), ran(4, 5, :passed)]
  expect judge(6, runs, [])
    == [:failed, :unresolved, :unresolved, :unresolved, :passed, :unresolved]
}

test "a suspect is unresolved, though its half passed" {
  runs = [ran(0, 3, :failed), ran(0, 1, :passed), ran(1, 3, :passed)]
  expect judge(3, runs, [0, 2]) == [:unresolved, :passed, :unresolved]
}

test "a failure is joint only if both halves passed" {
  first = each(Outcome.all)
  second = each(Outcome.all)
  found = joint_failures([ran(2, 7, :failed), ran(4, 7, second), ran(2, 4, first)])
  if first is :passed and second is :passed {
    expect found == [Batch { start: 2, end: 7 }]
  } else {
    expect found.is_empty()
  }
}

test "a batch that timed out is never a joint failure, and is slow only if both halves passed" {
  first = each(Outcome.all)
  second = each(Outcome.all)
  runs = [ran(2, 7, :timed_out), ran(4, 7, second), ran(2, 4, first)]
  expect joint_failures(runs).is_empty()
  if first is :passed and second is :passed {
    expect slow_batches(runs) == [Batch { start: 2, end: 7 }]
  } else {
    expect slow_batches(runs).is_empty()
  }
}

test "a list keeps the order of the input" {
  expect list_of([:passed, :failed, :passed], :passed) == [0, 2]
}
