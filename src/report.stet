// Words what was found, for a person to read.
import codec
import shlex
import system
import ./names { Name }
import ./packing { Batch, Room }
import ./splitting { Splitter }
import ./verdicts { Verdict, list_of }

// Quotes a name as bash would read it, on one line and with nothing that a terminal would act on.
pub fn quoted(name: [u8]) -> Text {
  text = system.decode_file_name(name)
  if text.char_list().any(char => char.is_unsafe_to_print()) {
    "$'{codec.escape_bytes(name)}'"
  } else {
    shlex.quote(text)
  }
}

// Describes some names by the first and the last of them.
pub fn described(names: [Name]) -> Text {
  require not names.is_empty()

  if names.size == 1 { return quoted(names[0]) }
  "{names.size} names from {quoted(names[0])} to {quoted(names[names.size - 1])}"
}

table Reason   | words: Str {
  not_split    | "failed as a batch that wasn't split"
  no_result    | "the run didn't finish"
  still_to_run | "still waiting to run"
  too_long     | "too long to be an argument"
}

// Names that the splitting left unresolved.
data LooseEnd { batch: Batch, reason: Reason }

fn loose_ends(names: [Name], room: Room, splitter: Splitter) -> List<LooseEnd> {
  var ends = splitter.waiting.map(batch => LooseEnd { batch, reason: :still_to_run })
  for run in splitter.runs {
    if run.outcome is :unknown { ends.push(LooseEnd { batch: run.batch, reason: :no_result }) }
    if run.is_unsplit_failure() { ends.push(LooseEnd { batch: run.batch, reason: :not_split }) }
  }

  for start, name in names {
    if not room.can_hold(name) {
      ends.push(LooseEnd { batch: Batch { start, end: start + 1 }, reason: :too_long })
    }
  }

  with_waiting_joined(ends.sorted_by(end => end.batch.start))
}

// After an early stop there may be a great many waiting batches, and one line does for neighbors.
fn with_waiting_joined(ends: [LooseEnd]) -> List<LooseEnd> {
  var joined = List<LooseEnd>()
  for end in ends {
    if end.reason is :still_to_run
        and edit joined.last() is some(previous)
        and previous.reason is :still_to_run
        and previous.batch.end == end.batch.start {
      previous.batch = Batch { start: previous.batch.start, end: end.batch.end }
    } else {
      joined.push(end)
    }
  }

  joined
}

// Returns a line for each name that failed alone, and for each group that's unresolved, with why.
pub fn findings(names: [Name], room: Room, splitter: Splitter, verdicts: [Verdict]) -> List<Text> {
  var lines = list_of(verdicts, :failed).map(position => "failed alone: {quoted(names[position])}")
  for end in loose_ends(names, room, splitter) {
    lines.push(
      "unresolved ({end.reason.words}): {described(names[end.batch.start..end.batch.end])}"
    )
  }

  lines
}

pub fn joint_failure(names: [Name], batch: Batch) -> Text {
  "failed, but both halves passed: {described(names[batch.start..batch.end])}"
}

pub fn totals(verdicts: [Verdict], run_count: Int) -> Text {
  counts =
    Verdict.all.map(verdict => "{list_of(verdicts, verdict).size.with_commas()} {verdict.name}")
  name_count = verdicts.size.with_noun("name", "names")
  "{name_count} in {run_count.with_noun("run", "runs")}: {counts.join(", ")}"
}
