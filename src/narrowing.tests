// Narrows the names `0..count` for at most `budget` runs. Returns how many it took, too.
fn narrowed(count: Size, budget: Int, fails_with: fn([Size]) -> Bool) -> (Narrowing, Int) {
  var narrowing = Narrowing.new(Batch { start: 0, end: count }), runs = 0
  while runs < budget and narrowing.next_run() is some(positions) {
    narrowing.record(fails_with(positions))
    runs += 1
  }

  (narrowing, runs)
}

fn has_all(positions: [Size], wanted: [Size]) -> Bool { wanted.all(one => positions.has(one)) }

test "a pair among thousands of names is found in a few dozen runs" {
  (narrowing, runs) = narrowed(5000, 1000, positions => has_all(positions, [17, 4321]))
  expect narrowing.combinations == [[17, 4321]] and narrowing.undecided().is_empty()
  expect runs <= 60
}

test "a second combination in the same batch is found too" {
  (narrowing, _) =
    narrowed(40, 1000, positions => has_all(positions, [1, 30]) or has_all(positions, [5, 6, 39]))
  expect narrowing.combinations.sorted() == [[1, 30], [5, 6, 39]]
}

test "a batch that passes when it's repeated has no combination" {
  (narrowing, runs) = narrowed(40, 1000, _ => false)
  expect runs == 1 and narrowing.combinations.is_empty() and narrowing.undecided().is_empty()
}

test "a search that's cut short clears no name" {
  (narrowing, _) = narrowed(8, 3, positions => has_all(positions, [0, 7]))
  expect narrowing.partial_combination() == [0, 1, 4, 5, 6, 7]
  expect narrowing.undecided() == [0, 1, 2, 3, 4, 5, 6, 7]
}

test "exactly the names that fail together are found" (is_needed: List<Bool>) {
  var needed = List<Size>()
  for position, is_one in is_needed {
    if is_one { needed.push(position) }
  }

  if needed.size < 2 { return }
  (narrowing, _) = narrowed(is_needed.size, 1 << 30, positions => has_all(positions, needed))
  expect narrowing.combinations == [needed]
}

test "however a command answers, the search ends and stays inside its batch" (
  answers: List<Bool>,
  last_answer: Bool,
) {
  var narrowing = Narrowing.new(Batch { start: 3, end: 24 }), runs = 0
  while narrowing.next_run() is some(positions) {
    expect positions.size >= 2
      and positions.is_sorted()
      and Set.of(positions).size == positions.size
    expect positions.all(position => 3 <= position < 24)
    narrowing.record(answers.get(runs) else last_answer)
    runs += 1
    expect runs < 1000
  }
}
