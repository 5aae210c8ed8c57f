import exec { FakeExec, FakeStreams, Script, Scripts }
import ./time_limit { Seconds }

with Exec, Scripts = FakeExec.new(), Net = FakeStreams.new()

fn new_pool(jobs: JobCount) -> Pool<Int> {
  Pool.new(Checker { program: "check", arguments: ["-q"], jobs })
}

fn text_of(spool: Spool) -> Text {
  var text = ""
  spool.read_with(piece => text.add(piece.utf8_lossy()))
  text
}

test "each name is one argument, after the command's own" {
  Exec.register("check", Script {})
  var pool = new_pool(1)
  pool.start(0, [copy "a b".bytes, copy "c\nd".bytes])
  expect Exec.calls == [["check", "-q", "a b", "c\nd"]]
}

test "runs that write at the same time keep their output apart" {
  slow = Script { steps: [:stdout("a1"), :sleep(3s), :stdout("a2")] }
  quick = Script { code: 3, steps: [:sleep(1s), :stdout("b1"), :stderr("b2")] }
  Exec.register("check", slow, ["a"])
  Exec.register("check", quick, ["b"])
  var pool = new_pool(2)
  pool.start(0, [copy "a".bytes])
  expect pool.has_room()
  pool.start(1, [copy "b".bytes])
  expect not pool.has_room()

  expect pool.next_ended() is some(first)
    and first.key == 1
    and first.status is :exited(3)
    and text_of(first.output.stdout) == "b1"
    and text_of(first.output.stderr) == "b2"
  expect pool.has_room()
  expect pool.next_ended() is some(second)
    and second.key == 0
    and second.status is :exited(0)
    and text_of(second.output.stdout) == "a1a2"
  expect pool.next_ended() is none
}

test "a command that can't be started ends at once" {
  var pool = new_pool(1)
  pool.start(0, [copy "a".bytes])
  expect pool.next_ended() is some(ended) and ended.status is :failed(:missing)
}

// Each run gets 10 seconds, and one more for each name.
fn timed_pool() -> Pool<Int> {
  per_run = Seconds.read("10") else panic("it's a number")
  limit = TimeLimit { per_run, per_name: Seconds.read("1") }
  Pool.new(Checker { program: "check", arguments: [], jobs: 4, limit })
}

fn numbers(count: Size) -> List<Name> { List.filled_by(count, at => "{at}".into_bytes()) }

test "each run has its own limit, counted from its own start" {
  Exec.register("check", Script { steps: [:stdout("so far"), :sleep(1h)] })
  var pool = timed_pool()
  began = Clock.monotonic()
  pool.start(0, numbers(9))
  _ = tasks.sleep(5s)
  pool.start(1, numbers(1))
  for (key, time) in [(1, 16s), (0, 19s)] {
    expect pool.next_ended() is some(ended)
      and ended.key == key
      and ended.status is :timed_out
      and text_of(ended.output.stdout) == "so far"
    expect time <= Clock.monotonic() - began < time + 100ms
  }
}

test "a run that ignores SIGTERM at its limit is killed two seconds later, while others go on" {
  Exec.register("check", Script { steps: [:sleep(1h)], ignores_signals: true })
  Exec.register("check", Script { steps: [:sleep(12s)] }, ["2"])
  var pool = timed_pool()
  began = Clock.monotonic()
  pool.start(0, numbers(1))
  pool.start(1, numbers(3))
  expect pool.next_ended() is some(first) and first.key == 1 and first.status is :exited(0)
  expect Exec.signals == [:term, :cont]
  expect pool.next_ended() is some(second) and second.status is :timed_out
  expect 13s <= Clock.monotonic() - began < 13100ms
}

test "other work neither delays a stop nor makes a run time out" {
  Exec.register("check", Script { steps: [:sleep(1h)] })
  Exec.register("check", Script { steps: [:sleep(11s)] }, ["1"])
  var pool = timed_pool()
  pool.start(0, numbers(1))
  pool.start(1, numbers(2))
  pool.tend_during(() => {
    _ = tasks.sleep(11100ms)
    expect Exec.signals.first() == :term
    _ = tasks.sleep(1m)
  })

  expect pool.ended.map(ended => (ended.key, ended.status)).sorted_by(end => end.0)
    == [(0, :timed_out), (1, :exited(0))]
}

test "a run that's found to be over keeps its result, however late that is" {
  Exec.register("check", Script { code: 3, steps: [:sleep(30s), :stdout("late")] })
  var pool = timed_pool()
  pool.start(0, numbers(1))
  _ = tasks.sleep(1m)
  expect pool.next_ended() is some(ended)
    and ended.status is :exited(3)
    and text_of(ended.output.stdout) == "late"
}

test "a cancel interrupts only the runs that are within their limits" {
  Exec.register("check", Script { steps: [:sleep(1h)], ignores_signals: true })
  var pool = timed_pool(), statuses = Map<Int, exec.ExitStatus>()
  pool.start(0, numbers(1))
  pool.start(1, numbers(2))
  _ = tasks.within(11500ms, () => {
    while pool.next_ended() is some(ended) { statuses[ended.key] = ended.status }
  })

  expect statuses.get(0) == :timed_out and statuses.get(1) == :canceled
}

test "a run that has timed out keeps the rest of its grace at a cancel, and what it prints then" {
  late = Script { steps: [:sleep(12500ms), :stdout("late"), :sleep(1h)], ignores_signals: true }
  Exec.register("check", late)
  var pool = timed_pool()
  began = Clock.monotonic()
  pool.start(0, numbers(1))
  _ = tasks.within(12s, () => {
    expect pool.next_ended() is some(ended)
      and ended.status is :timed_out
      and text_of(ended.output.stdout) == "late"
  })

  expect 13s <= Clock.monotonic() - began < 13100ms
  expect Exec.signals.count(signal => signal is :term) == 1
}

test "the runs get their two seconds side by side, however long ago the cancel was" {
  Exec.register("check", Script { steps: [:sleep(1h)], ignores_signals: true })
  var pool = new_pool(3)
  for key in 0..3 { pool.start(key, numbers(1)) }
  _ = tasks.within(1s, () => {
    _ = tasks.uncanceled(1m, () => tasks.sleep(10s))
    began = Clock.monotonic()
    for _ in 0..3 {
      expect pool.next_ended() is some(ended) and ended.status is :canceled
    }

    expect 2s <= Clock.monotonic() - began < 2100ms
  })

  expect Exec.signals.count(signal => signal is :term) == 3
}

test "a run that's starting at a cancel gets its two seconds too" {
  Exec.register("check", Script { steps: [:sleep(1h)], ignores_signals: true })
  var pool = new_pool(1)
  _ = tasks.within(1s, () => {
    _ = tasks.sleep(2s)
    began = Clock.monotonic()
    pool.start(0, numbers(1))
    expect pool.next_ended() is some(ended) and ended.status is :canceled
    expect Exec.signals.first() == :term and Clock.monotonic() - began >= 2s
  })
}
