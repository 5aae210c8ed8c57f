// Carries out the runs that the search asks for, and passes their output on.
import exec
import io
import system
import tasks
import ./errors { Errors }
import ./names { Name }
import ./narrower { Narrower }
import ./packing { Batch, Room, fits }
import ./pool { Checker, Ended, Output, Pool }
import ./report
import ./splitting { Outcome, Splitter }
import ./spool { Spool }

// `troubles` are failures of this program's own, such as lost output. After one, no new run starts,
// but those under way may finish, since the command may not be safe to interrupt. `unprinted` has
// the successful runs whose standard output wasn't written whole.
pub type Session {
  pub readonly checker: Checker,
  errors: Errors,
  pub readonly run_count: Size = 0,
  pub readonly timeout_count: Size = 0,
  pub readonly troubles: List<Text> = [],
  pub readonly unprinted: List<Batch> = [],
}

pub fn Session.new(checker: Checker) -> Session {
  claim identical(result.checker, checker)

  Session { checker, errors: Errors.open() }
}

// Only exit code 0 is a success, and only a command that ran to its own end can have failed.
spec fn is_fair(outcome: Outcome, status: exec.ExitStatus) -> Bool {
  (outcome is :passed) == (status is :exited(0))
    and (outcome is :timed_out) == (status is :timed_out)
    and (outcome is not :failed or status is :exited(_) | :killed(_))
}

// Runs batches until the splitter has no more.
pub fn Session.split(edit self, names: [Name], edit splitter: Splitter) {
  claim exec.start.calls.size == splitter.started() - (old splitter).started()
  claim splitter.packed == old splitter.packed and splitter.budget == old splitter.budget
  claim before Pool<Batch>.start(pool, _, given) {
    identical(pool.checker, old @checker) and every room: Room {
      if every packed in old splitter.packed { fits(packed, names, room) } { room.holds(given) }
    }
  }

  // A batch is run with its own names, and is judged by how that run ended.
  claim before Pool<Batch>.start(_, batch, given) {
    batch.end <= names.size and given == names[batch.start..batch.end]
  }

  claim before Splitter.finish(_, batch, outcome) {
    last Session.note_end(_, status) returned _
      and is_fair(outcome, status)
      and any Pool<Batch>.next_ended(_) returned some(ended) {
        ended.key == batch and ended.status == status
      }
  }

  // Only a success is printed.
  claim before io.write_stdout(_) {
    last Splitter.finish(_, _, outcome) returned _ and outcome is :passed
  }

  var pool = Pool<Batch>.new(@checker)
  loop {
    invariant exec.start.calls.size == splitter.started() - (old splitter).started()

    while @may_start() and pool.has_room() and splitter.next() is some(batch) {
      invariant exec.start.calls.size == splitter.started() - (old splitter).started()

      given = names[batch.start..batch.end]
      prove identical(pool.checker, old @checker)
      prove every room: Room {
        if every packed in old splitter.packed { fits(packed, names, room) } { room.holds(given) }
      }

      pool.start(batch, given)
    }

    ended = pool.next_ended() else return
    batch = ended.key
    outcome = @note_end(ended.status)
    was_split = splitter.finish(batch, outcome)
    if outcome is :passed {
      pool.tend_during(() => @pass_on(batch, ended.output))
    } else if outcome is :failed | :timed_out and not was_split {
      subject = report.described(names[batch.start..batch.end])
      pool.tend_during(() => @show_failure(subject, ended.status, ended.output))
    }
  }
}

// Runs trials until the narrower has no more. The output of one that passes is dropped, since its
// names' output was printed when they first passed.
pub fn Session.narrow(edit self, names: [Name], edit narrower: Narrower) {
  claim exec.start.calls.size == old narrower.budget_left - narrower.budget_left
  claim narrower.batches() == (old narrower).batches()
  claim narrower.joint_batches() == (old narrower).joint_batches()
  claim before Pool<Size>.start(pool, _, given) {
    identical(pool.checker, old @checker) and every room: Room {
      if every batch in (old narrower).batches() { fits(batch, names, room) } { room.holds(given) }
    }
  }

  // A trial is run with its own names, and is judged by how that run ended.
  claim before Pool<Size>.start(_, index, given) {
    last Narrower.next(_) returned some(trial)
      and index == trial.index
      and given == packing.names_at(trial.positions, names)
  }

  claim before Narrower.finish(_, index, outcome) {
    last Session.note_end(_, status) returned _
      and is_fair(outcome, status)
      and any Pool<Size>.next_ended(_) returned some(ended) {
        ended.key == index and ended.status == status
      }
  }

  claim never uses Stdout

  var pool = Pool<Size>.new(@checker), last_failures = Map<Size, Ended<Size>>()
  loop {
    while @may_start() and pool.has_room() and narrower.next() is some(trial) {
      // Each trial that's paid for is started once.
      invariant exec.start.calls.size == old narrower.budget_left - narrower.budget_left

      given = trial.positions.map(position => names[position])
      spec batch = narrower.narrowings[trial.index].batch
      prove given == packing.names_at(trial.positions, names)
      prove (old narrower).batches()[trial.index] == batch
      prove every room: Room {
        if fits(batch, names, room) { room.holds(given) }
      } by {
        packing.a_selection_fits(trial.positions, batch, names, room)
      }

      pool.start(trial.index, given)
    }

    ended = pool.next_ended() else break
    index = ended.key
    outcome = @note_end(ended.status)

    // The failure that starts a narrowing isn't shown, just as that of a batch that's split isn't.
    is_narrowing = narrower.narrowings[index].cause is not none
    if outcome is :failed and is_narrowing { last_failures[index] = ended }
    if narrower.finish(index, outcome) is some(combination) {
      failure = last_failures.swap_remove(index) else panic("a combination is a run that failed")
      subject = report.listed(names, combination)
      pool.tend_during(() => @show_failure(subject, failure.status, failure.output))
    }
  }

  for index, failure in last_failures {
    partial =
      narrower.narrowings[index].partial_combination() else panic("it stopped while shrinking")
    subject = report.some_of(names, partial)
    pool.tend_during(() => @show_failure(subject, failure.status, failure.output))
  }
}

fn Session.may_start(self) -> Bool { @troubles.is_empty() and not tasks.is_canceled() }

// Only the command's own ending, or its taking too long, says anything about its names.
fn outcome_of(status: exec.ExitStatus) -> Outcome {
  claim is_fair(result, status)

  match status {
    :exited(0) => :passed
    :exited(_) | :killed(_) => :failed
    :timed_out => :timed_out
    :not_runnable | :failed(_) | :needs_terminal | :canceled | :too_large => :unknown
  }
}

fn in_words(status: exec.ExitStatus) -> Text {
  match status {
    :exited(code) => "exit code {code}"
    :killed(signal) => "killed by signal {signal}"
    :not_runnable => "it's neither a binary nor a script with a #! line"
    :failed(cause) => "{cause}"
    :needs_terminal => "it tried to use the terminal"
    :canceled => "it was interrupted"
    :timed_out => "timed out"
    :too_large => panic("no limit is set on a run's output")
  }
}

// A service manager signals every process at once, so a run may die of the signal that's stopping
// this program. Its death can be seen first, so after SIGHUP, SIGINT or SIGTERM, ours gets a moment
// to arrive.
fn is_caught_in_our_stop(status: exec.ExitStatus) -> Bool {
  if status is :killed(1 | 2 | 15) | :exited(129 | 130 | 143) { _ = tasks.sleep(50ms) }
  outcome_of(status) is :failed and tasks.is_canceled()
}

fn Session.note_end(edit self, status: exec.ExitStatus) -> Outcome {
  claim is_fair(result, status)

  outcome = if is_caught_in_our_stop(status) { Outcome.unknown } else { outcome_of(status) }
  if status is not :not_runnable | :failed(_) { @run_count += 1 }
  if outcome is :timed_out { @timeout_count += 1 }
  if outcome is :unknown and not tasks.is_canceled() {
    program = report.quoted(system.raw_name_bytes(@checker.program))
    @troubles.push_unique("can't run {program}: {in_words(status)}")
  }

  outcome
}

// A run that succeeded just before a signal still gets its output out.
fn Session.pass_on(edit self, batch: Batch, output: Output) {
  // No write can fail without the run being noted.
  claim if io.write_stdout failed _ { @unprinted == old @unprinted + [batch] }

  as_cleanup(() => output.stdout.read_with(piece => io.write_stdout(piece))) catch e {
    @unprinted.push(batch)
    @note_loss(e)
  }

  @show(output.stderr)
}

// All that a failed run wrote goes to standard error, since a checker may explain itself on either.
fn Session.show_failure(edit self, subject: Str, status: exec.ExitStatus, output: Output) {
  heading = "culprit: {subject}: {in_words(status)}\n"
  as_cleanup(() => @errors.write(heading)) catch e { @note_loss(e) }
  @show(output.stdout)
  @show(output.stderr)
}

// Copies to standard error, and ends an unfinished line so that the next message starts its own.
fn Session.show(edit self, spool: Spool) {
  as_cleanup(() => {
    var is_line_open = false
    spool.read_with(piece => {
      @errors.write(piece)
      is_line_open = not piece.ends_with("\n")
    })

    if is_line_open { @errors.write("\n") }
  }) catch e {
    @note_loss(e)
  }
}

fn Session.note_loss(edit self, cause: io.Error) {
  @troubles.push_unique("output was lost: {cause}")
}
