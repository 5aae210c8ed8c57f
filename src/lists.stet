// Saves the three lists, the combinations, and the names that are unprinted or timed out, for
// another program to read.
import file_changes
import io
import ./names { Name, Separator }
import ./narrowing { Narrowing }
import ./packing { Batch }
import ./verdicts { Verdict, list_of }

// The contents of each file. In `combinations`, an empty name ends each combination.
pub data Lists {
  passed: List<u8>,
  failed: List<u8>,
  unresolved: List<u8>,
  combinations: List<u8>,
  unprinted: List<u8>,
  timeouts: List<u8>,
}

// The names that have this verdict, in the order of the input.
spec fn names_judged(all_names: [Name], verdicts: [Verdict], wanted: Verdict) -> [Name] {
  range_list(0, verdicts.size)
    .filter(at => verdicts.get(at) == wanted)
    .map(at => all_names.get(at) else [])
}

pub fn Lists.new(
  all_names: [Name],
  verdicts: [Verdict],
  narrowings: [Narrowing],
  unprinted: [Batch],
  timeouts: [Size],
  separator: Separator,
) -> Lists {
  claim result.passed == names.written(names_judged(all_names, verdicts, :passed), separator)
  claim result.failed == names.written(names_judged(all_names, verdicts, :failed), separator)
  claim result.unresolved
    == names.written(names_judged(all_names, verdicts, :unresolved), separator)
  claim result.timeouts == names.written(packing.names_at(timeouts, all_names), separator)

  var combinations = List<u8>()
  for narrowing in narrowings {
    for combination in narrowing.combinations {
      combinations.extend(joined(all_names, combination, separator))
      combinations.push(separator.byte)
    }
  }

  Lists {
    passed: joined(all_names, list_of(verdicts, :passed), separator),
    failed: joined(all_names, list_of(verdicts, :failed), separator),
    unresolved: joined(all_names, list_of(verdicts, :unresolved), separator),
    combinations,
    unprinted: unprinted.flat_map(
      batch => names.join(all_names[batch.start..batch.end], separator)
    ),
    timeouts: joined(all_names, timeouts, separator),
  }
}

fn joined(all_names: [Name], positions: [Size], separator: Separator) -> List<u8> {
  names.join(positions.map(position => all_names[position]), separator)
}

// Makes the folder and tries writing in it, so that a wrong one is noticed before anything has run.
pub fn prepare(folder: Path) {
  io.make_folders(folder)
  _ = file_changes.create_unnamed(folder)
}

// `passed` is removed first and saved last. So if it's there, all the files are from one session,
// and a crash can't leave a name in an old list and a new one unnoticed.
pub fn Lists.save(self, folder: Path) {
  _lock = io.lock("{folder}/")
  io.remove("{folder}/passed")
  io.save("{folder}/failed", @failed)
  io.save("{folder}/unresolved", @unresolved)
  io.save("{folder}/combinations", @combinations)
  io.save("{folder}/unprinted", @unprinted)
  io.save("{folder}/timeouts", @timeouts)
  io.save("{folder}/passed", @passed)
}
