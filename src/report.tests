import ./splitting { Outcome }
import ./verdicts { judge }

test "a name is shown on one line, in a form that a shell reads back" {
  expect quoted("src/a.c") == "src/a.c"
  expect quoted("café au lait") == "'café au lait'"
  expect quoted("it's\nhere") == `$'it\'s\nhere'`
  expect quoted([0x1b, '[', 0xff]) == `$'\x1b[\xff'`
}

test "a long list of names is cut short after ten" {
  names = "a b c d e f g h i j k l".split(' ').map(name => copy name.bytes)
  expect some_of(names, List.filled_by(10, at => Size(at))) == "a b c d e f g h i j"
  expect some_of(names, List.filled_by(12, at => Size(at))) == "a b c d e f g h i j and 2 more"
}

test "every name that didn't pass is accounted for" {
  names = "a b c d e f g h too-long i j".split(' ').map(name => copy name.bytes)
  room = Room { bytes: 16 }
  spans: List<(Size, Size)> = [(0, 1), (1, 3), (3, 4), (4, 5), (5, 7), (7, 8), (9, 11)]
  var splitter = Splitter.new(spans.map(((start, end)) => Batch { start, end }), 0)
  outcomes: List<Outcome> = [:failed, :failed, :unknown, :passed]
  for outcome in outcomes {
    batch = splitter.next() else panic("there are batches left")
    _ = splitter.finish(batch, outcome)
  }

  verdicts = judge(names.size, splitter.runs, [])
  expect findings(names, room, splitter, verdicts) == [
    "failed alone: a",
    "unresolved (failed as a batch that wasn't split): 2 names from b to c",
    "unresolved (the run didn't finish): d",
    "unresolved (still waiting to run): 3 names from f to h",
    "unresolved (too long to be an argument): too-long",
    "unresolved (still waiting to run): 2 names from i to j",
  ]
  expect totals(verdicts, 4) == "11 names in 4 runs: 1 passed, 1 failed, 9 unresolved"
}
