// Words what was found, for a person to read.
import codec
import shlex
import system
import ./names { Name }
import ./narrowing { Narrowing }
import ./packing { Batch, Room }
import ./splitting { Splitter }
import ./untried { Untried }
import ./verdicts { Verdict, list_of, timed_out_alone }

// Quotes a name as bash would read it, on one line and with nothing that a terminal would act on.
pub fn quoted(name: [u8]) -> Text {
  text = system.decode_file_name(name)
  if text.char_list().any(char => char.is_unsafe_to_print()) {
    "$'{codec.escape_bytes(name)}'"
  } else {
    shlex.quote(text)
  }
}

// Describes some names by the first and the last of them.
pub fn described(names: [Name]) -> Text {
  require not names.is_empty()

  if names.size == 1 { return quoted(names[0]) }
  span(names.size, names[0], names[names.size - 1])
}

// Like `described`, for two or more names that needn't be neighbors.
fn described_at(names: [Name], positions: [Size]) -> Text {
  span(positions.size, names[positions[0]], names[positions[positions.size - 1]])
}

fn span(count: Size, first: [u8], last: [u8]) -> Text {
  "{count.with_commas()} names from {quoted(first)} to {quoted(last)}"
}

pub fn listed(names: [Name], positions: [Size]) -> Text {
  positions.map(position => quoted(names[position])).join(" ")
}

// Like `listed`, for names that may be too many to be worth reading.
pub fn some_of(names: [Name], positions: [Size]) -> Text {
  shown = positions.first_items(10)
  left_out = positions.size - shown.size
  if left_out == 0 {
    listed(names, shown)
  } else {
    "{listed(names, shown)} and {left_out.with_commas()} more"
  }
}

table Reason   | words: Str {
  not_split    | "failed as a batch that wasn't split"
  timed_out    | "timed out as a batch that wasn't split"
  no_result    | "the run didn't finish"
  still_to_run | "still waiting to run"
  too_long     | "too long to be an argument"
}

// Names that the splitting left unresolved.
data LooseEnd { batch: Batch, reason: Reason }

fn loose_ends(names: [Name], room: Room, splitter: Splitter) -> List<LooseEnd> {
  var ends = splitter.waiting.map(batch => LooseEnd { batch, reason: :still_to_run })
  for run in splitter.runs {
    if run.outcome is :unknown { ends.push(LooseEnd { batch: run.batch, reason: :no_result }) }
    if run.is_unsplit_failure() {
      reason: Reason = if run.outcome is :timed_out { :timed_out } else { :not_split }
      ends.push(LooseEnd { batch: run.batch, reason })
    }
  }

  for start, name in names {
    if not room.can_hold(name) {
      ends.push(LooseEnd { batch: Batch { start, end: start + 1 }, reason: :too_long })
    }
  }

  with_waiting_joined(ends.sorted_by(end => end.batch.start))
}

// After an early stop there may be a great many waiting batches, and one line does for neighbors.
fn with_waiting_joined(ends: [LooseEnd]) -> List<LooseEnd> {
  var joined = List<LooseEnd>()
  for end in ends {
    if end.reason is :still_to_run
        and edit joined.last() is some(previous)
        and previous.reason is :still_to_run
        and previous.batch.end == end.batch.start {
      previous.batch = Batch { start: previous.batch.start, end: end.batch.end }
    } else {
      joined.push(end)
    }
  }

  joined
}

// Returns a line for each name that failed alone, and for each group that's unresolved, with why.
pub fn findings(names: [Name], room: Room, splitter: Splitter, verdicts: [Verdict]) -> List<Text> {
  timeouts = Set.of(timed_out_alone(splitter.runs))
  var lines = list_of(verdicts, :failed).map(position => {
    ending = if timeouts.has(position) { "timed out" } else { "failed" }
    "{ending} alone: {quoted(names[position])}"
  })

  for end in loose_ends(names, room, splitter) {
    lines.push(
      "unresolved ({end.reason.words}): {described(names[end.batch.start..end.batch.end])}"
    )
  }

  lines
}

// Reports names that had passed apart, if they failed together, and what narrowing has shown.
pub fn joint_failure(names: [Name], narrowing: Narrowing) -> List<Text> {
  cause = narrowing.cause else return []
  surprise = match cause {
    :halves_passed => "both halves passed"
    :each_passed => "each had passed before"
  }

  var lines: List<Text> = ["failed, but {surprise}: {described_at(names, narrowing.members)}"]
  for combination in narrowing.combinations {
    lines.push("  unresolved (fail together): {listed(names, combination)}")
  }

  if not narrowing.is_done() {
    lines.push("  unresolved (not narrowed down): {some_of(names, narrowing.undecided())}")
    if narrowing.partial_combination() is some(partial) {
      lines.push("  of those, these fail together: {some_of(names, partial)}")
    }
  } else if narrowing.combinations.is_empty() {
    lines.push("  it passed when it was run again")
  }

  lines
}

pub fn slow_batch(names: [Name], batch: Batch) -> Text {
  "timed out, but both halves passed: {described(names[batch.start..batch.end])}"
}

pub fn not_tried_together(names: [Name], untried: Untried) -> Text {
  "passed, but not tried together: {described_at(names, untried.positions)}"
}

pub fn lost_output(names: [Name], batch: Batch) -> Text {
  "passed, but its output was lost: {described(names[batch.start..batch.end])}"
}

pub fn timeouts(count: Size) -> Text { "{count.with_noun("run", "runs")} timed out" }

pub fn totals(verdicts: [Verdict], run_count: Int) -> Text {
  counts =
    Verdict.all.map(verdict => "{list_of(verdicts, verdict).size.with_commas()} {verdict.name}")
  name_count = verdicts.size.with_noun("name", "names")
  "{name_count} in {run_count.with_noun("run", "runs")}: {counts.join(", ")}"
}
