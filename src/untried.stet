// Finds the passed names of a batch that have yet to pass together. A bad name or a combination
// makes its batch fail whatever else is wrong, so the rest may still hold another combination.
import ./narrowing { Narrowing }
import ./packing { Batch, is_drawn_from }
import ./splitting { Run }
import ./verdicts { Verdict }

// The positions of all the passed names of a packed batch, in order.
pub data Untried { batch: Batch, positions: List<Size> }

spec fn has_passed_names(positions: [Size], batch: Batch, verdicts: [Verdict]) -> Bool {
  every position: Size {
    positions.has(position) == (batch.has(position) and verdicts.get(position) == :passed)
  }
}

// Whether no two of the batch's names are passed, or one successful run had all that are.
spec fn is_settled(
  batch: Batch,
  verdicts: [Verdict],
  runs: [Run],
  narrowings: [Narrowing],
) -> Bool {
  (every first in batch.start..batch.end {
    every second in first + 1..batch.end {
      verdicts.get(first) != :passed or verdicts.get(second) != :passed
    }
  })
    or (any run in runs {
      run.outcome is :passed and every position in batch.start..batch.end {
        if verdicts.get(position) == :passed { run.batch.has(position) }
      }
    })
    or any narrowing in narrowings {
      any run in narrowing.successes() { has_passed_names(run, batch, verdicts) }
    }
}

// Returns the batches that have two or more passed names, and no successful run with all of those.
pub fn find(
  packed: [Batch],
  verdicts: [Verdict],
  runs: [Run],
  narrowings: [Narrowing],
) -> List<Untried> {
  claim every batch in packed {
    is_settled(batch, verdicts, runs, narrowings) or any one in result { one.batch == batch }
  }

  claim every one in result {
    packed.has(one.batch)
      and one.positions.size >= 2
      and is_drawn_from(one.positions, one.batch)
      and has_passed_names(one.positions, one.batch, verdicts)
  }

  successes = Set.of(runs.filter(run => run.outcome is :passed).map(run => run.batch))
  cleared = Set.of(narrowings.map(narrowing => narrowing.cleared()))
  var found = List<Untried>()
  for at, batch in packed {
    invariant every earlier in packed[..at] {
      is_settled(earlier, verdicts, runs, narrowings) or any one in found { one.batch == earlier }
    }

    if successes.has(batch) { continue }
    positions = passed_in(batch, verdicts)
    if positions.size < 2 { continue }

    // If one run had them all, it was a batch with just this span, or the last of a narrowing.
    span = Batch { start: positions[0], end: positions[positions.size - 1] + 1 }
    prove every position in positions { span.has(position) }
    prove if cleared.has(positions) {
      any narrowing in narrowings { narrowing.successes().has(positions) }
    }

    if successes.has(span) or cleared.has(positions) { continue }
    found.push(Untried { batch, positions })
  }

  found
}

// Leaves out the names that have timed out together already. Only a batch can have had exactly
// those, since a narrowing that times out leaves its names unresolved.
pub fn worth_running(all_untried: [Untried], runs: [Run]) -> List<Untried> {
  claim every one in result { all_untried.has(one) }

  // No run is skipped unless a batch timed out with as many names, and the same first and last.
  claim every one in all_untried {
    result.has(one) or any run in runs {
      run.outcome is :timed_out
        and run.batch.size() == one.positions.size
        and one.positions.first() == run.batch.start
        and one.positions.last() == run.batch.end - 1
    }
  }

  slow = Set.of(runs.filter(run => run.outcome is :timed_out).map(run => run.batch))
  all_untried.filter(one => {
    span = Batch { start: one.positions[0], end: one.positions[one.positions.size - 1] + 1 }
    not slow.has(span) or span.size() != one.positions.size
  })
}

fn passed_in(batch: Batch, verdicts: [Verdict]) -> List<Size> {
  claim has_passed_names(result, batch, verdicts) and is_drawn_from(result, batch)
  claim result.is_sorted()

  var positions = List<Size>()
  for position in batch.start..batch.end {
    if verdicts[position] is :passed { positions.push(position) }
  }

  positions
}
