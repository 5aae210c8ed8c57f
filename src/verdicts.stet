// Works out what the runs have shown about each name.
import ./packing { Batch }
import ./splitting { Run, halves }

pub type Verdict = passed | failed | unresolved

spec fn has_passed(runs: [Run], start: Int, end: Int) -> Bool {
  any run in runs {
    run.outcome is :passed and run.batch.start == start and run.batch.end == end
  }
}

spec fn fails_only_together(run: Run, runs: [Run]) -> Bool {
  middle = (run.batch.start + run.batch.end) / 2
  run.outcome is :failed
    and has_passed(runs, run.batch.start, middle)
    and has_passed(runs, middle, run.batch.end)
}

// Returns the batches that failed although both of their halves passed, in the order of the input.
pub fn joint_failures(runs: [Run]) -> List<Batch> {
  claim every run in runs {
    if fails_only_together(run, runs) { result.has(run.batch) }
  }

  claim every batch in result {
    any run in runs { run.batch == batch and fails_only_together(run, runs) }
  }

  passed = Set.of(runs.filter(run => run.outcome is :passed).map(run => run.batch))
  var batches = List<Batch>()
  for at, run in runs {
    invariant every earlier in runs[..at] {
      if fails_only_together(earlier, runs) { batches.has(earlier.batch) }
    }

    if run.outcome is not :failed or run.batch.size() < 2 { continue }
    (first, second) = halves(run.batch)
    if passed.has(first) and passed.has(second) { batches.push(run.batch) }
  }

  batches.sorted_by(batch => batch.start)
}

spec fn is_slow_only_together(run: Run, runs: [Run]) -> Bool {
  middle = (run.batch.start + run.batch.end) / 2
  run.outcome is :timed_out
    and has_passed(runs, run.batch.start, middle)
    and has_passed(runs, middle, run.batch.end)
}

// Returns the batches that timed out although both of their halves passed, in the input's order.
pub fn slow_batches(runs: [Run]) -> List<Batch> {
  claim every run in runs {
    if is_slow_only_together(run, runs) { result.has(run.batch) }
  }

  claim every batch in result {
    any run in runs { run.batch == batch and is_slow_only_together(run, runs) }
  }

  passed = Set.of(runs.filter(run => run.outcome is :passed).map(run => run.batch))
  var batches = List<Batch>()
  for at, run in runs {
    invariant every earlier in runs[..at] {
      if is_slow_only_together(earlier, runs) { batches.has(earlier.batch) }
    }

    if run.outcome is not :timed_out or run.batch.size() < 2 { continue }
    (first, second) = halves(run.batch)
    if passed.has(first) and passed.has(second) { batches.push(run.batch) }
  }

  batches.sorted_by(batch => batch.start)
}

// Timing out alone counts as failing alone.
spec fn failed_alone(runs: [Run], position: Int) -> Bool {
  any run in runs {
    run.outcome is :failed | :timed_out
      and run.batch.start == position
      and run.batch.end == position + 1
  }
}

spec fn was_in_a_success(runs: [Run], position: Int) -> Bool {
  any run in runs {
    run.outcome is :passed and run.batch.start <= position < run.batch.end
  }
}

// Returns a verdict for each of `count` names. The `suspects` are those that may be why names
// failed together that had each passed.
pub fn judge(count: Size, runs: [Run], suspects: [Size]) -> List<Verdict> {
  require runs.all(run => run.batch.end <= count)
  claim result.size == count
  claim every position, verdict in result { (verdict is :failed) == failed_alone(runs, position) }
  claim every position, verdict in result {
    (verdict is :passed)
      == (was_in_a_success(runs, position)
        and not failed_alone(runs, position)
        and not suspects.has(position))
  }

  var verdicts = List.filled(count, Verdict.unresolved)
  for run in runs {
    if run.outcome is :passed { verdicts[run.batch.start..run.batch.end].fill(:passed) }
  }

  for position in suspects { verdicts[position] = :unresolved }
  for run in runs {
    if run.outcome is :failed | :timed_out and run.batch.size() == 1 {
      verdicts[run.batch.start] = :failed
    }
  }

  verdicts
}

// Returns the positions of the names that timed out alone, in order.
pub fn timed_out_alone(runs: [Run]) -> List<Size> {
  claim every position: Size {
    result.has(position) == any run in runs {
      run.outcome is :timed_out and run.batch.start == position and run.batch.end == position + 1
    }
  }

  claim result.is_sorted()

  alone = runs.filter(run => run.outcome is :timed_out and run.batch.size() == 1)
  alone.map(run => run.batch.start).sorted()
}

// Returns the positions of the names in one of the three lists.
pub fn list_of(verdicts: [Verdict], wanted: Verdict) -> List<Size> {
  claim result.map(at => Int(at))
    == range_list(0, verdicts.size).filter(at => verdicts.get(at) == wanted)
  claim every position, verdict in verdicts {
    result.count_of(position) == if verdict == wanted { 1 } else { 0 }
  }

  var positions = List<Size>()
  for position, verdict in verdicts {
    if verdict == wanted { positions.push(position) }
  }

  positions
}

pub proof fn every_name_is_in_one_list(verdicts: [Verdict], position: Size) {
  require position < verdicts.size
  claim list_of(verdicts, :passed).count_of(position)
      + list_of(verdicts, :failed).count_of(position)
      + list_of(verdicts, :unresolved).count_of(position)
    == 1
}
