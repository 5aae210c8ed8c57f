// culprit [OPTIONS] COMMAND [ARGUMENT...]
import cli
import exec
import io
import sockets
import system
import tasks
import unix
import ./environment
import ./errors { Errors }
import ./lists { Lists }
import ./names { Name, NulInLines, Separator }
import ./narrower { Narrower }
import ./packing { NameCount, Room, fits, total_cost }
import ./pool { Checker, JobCount, raw }
import ./report
import ./session { Session }
import ./splitting { Splitter }
import ./spool { Spool }
import ./time_limit { Seconds, TimeLimit }
import ./untried
import ./verdicts

// Commands are started in one place, so the claims about their number and size cover them all.
claim never uses exec.start except [pool.Pool.start]

// Apart from --help, standard output has only what's passed on from a run.
claim never uses Stdout except [Session.pass_on, cli.read, cli.report]

// From the first run until its results have been saved and reported, a signal is caught.
claim before exec.start(_, _) inside sockets.until_signal { true }
claim before Lists.save(_, _) inside sockets.until_signal { true }
claim before report.totals(_, _) inside sockets.until_signal { true }

// However long a reader keeps output waiting, the other runs are looked after.
claim before Spool.read_with(_, _) inside pool.Pool.tend_during { true }

const default_budget = 1000

// After a signal, this is ample to stop the runs, write their output and save the lists.
const time_to_stop = 30s

type Word = Text where not it.is_empty(), "can't be empty"

// Runs COMMAND on the names from standard input, many at a time, and finds those that make it fail.
data Options {
  null: Bool,  // names end with NUL, as from find -print0, and not with a newline
  repeatable: Bool,  // COMMAND is safe to repeat, so split the batches that fail
  budget: Size?,  // the most runs to spend on repeats, by default 1000
  jobs: JobCount?,  // how many runs at once, by default one for each CPU
  max_names: NameCount?,  // the most names in a run, by default all that fit
  timeout: Seconds?,  // stop a run that isn't over after this long, by default never
  timeout_per_name: Seconds?,  // add this much to --timeout for each name in the run
  before_each: Word?,  // put this argument before each name, as in --before-each=-f
  allow_dashes: Bool,  // run names that start with a dash, which COMMAND may take for options
  lists: cli.File?,  // save passed, failed, unresolved, combinations, unprinted, timeouts
  program: cli.Setting,
  arguments: cli.Rest,
}
  where repeatable or budget is none, "--budget needs --repeatable",
    timeout is not none or timeout_per_name is none, "--timeout-per-name needs --timeout"

Options is cli.Cli {
  null as "-0 --null",
  repeatable as "-r --repeatable",
  budget as "-b --budget RUNS",
  jobs as "-P --jobs N",
  max_names as "-n --max-names N",
  timeout as "-t --timeout SECONDS",
  timeout_per_name as "--timeout-per-name SECONDS",
  before_each as "--before-each WORD",
  allow_dashes as "--allow-dashes",
  lists as "-l --lists FOLDER",
  program as "COMMAND",
  arguments as "ARGUMENT"
}

fn Options.separator(self) -> Separator {
  if @null { :nul } else { :newline }
}

fn Options.retry_budget(self) -> Size {
  claim if not @repeatable { result == 0 }
  claim if @repeatable { result == (@budget else 1000) }

  if @repeatable { @budget else default_budget } else { 0 }
}

fn Options.checker(self) -> Checker {
  jobs = min(@jobs else unix.Process.cpu_count(), pool.most_jobs(soft_limit(:files)))
  limit = @timeout.map(per_run => TimeLimit { per_run, per_name: @timeout_per_name })
  Checker {
    program: @program.text(),
    arguments: @arguments.texts(),
    before_each: @before_each,
    jobs,
    limit,
  }
}

table Ending  | exit_code: u8 {
  all_passed  | 0
  some_failed | 1
  trouble     | 2
}

// A failure that keeps anything from being run.
data CannotStart { message: Text }

// The whole input is read first, so that a mistake in it is found before anything has been run.
fn read_names(separator: Separator) -> List<Name> {
  input = io.read_stdin() catch e { fail CannotStart { message: "can't read the names: {e}" } }
  names.parse(input, separator) catch NulInLines(_) {
    fail CannotStart { message: "the input has a NUL, so it needs --null" }
  }
}

fn soft_limit(resource: unix.Resource) -> Int {
  :ok(soft, _) = unix.Process.resource_limit(resource)
    else fail CannotStart { message: "can't find the system's limit on {resource.name}" }

  soft
}

// Whether Linux accepts words of this cost, given the limit and the environment that were found.
spec fn system_accepts(cost: Int) -> Bool {
  any soft_limit(resource) returned stack {
    resource is :stack and any environment.variables() returned variables {
      any environment.unread_bytes(known) returned unread {
        known == variables
          and packing.is_within_limit(cost + total_cost(raw(variables)) + unread, stack)
      }
    }
  }
}

// Measures what the command's own words and its variables leave of the system's limit.
fn bytes_for_names(checker: Checker) -> Int {
  claim if succeeds { system_accepts(result + total_cost(checker.own_words())) }

  variables = environment.variables()
  words =
    ([checker.program] + checker.arguments + variables).map(word => system.raw_name_bytes(word))
  packing.bytes_for_names(soft_limit(:stack), words) - environment.unread_bytes(variables)
}

fn say(message: Str) { io.print_error("culprit: {message}") }

// A name such as --help could make a whole batch pass unchecked. A -- in the command is no
// protection, since it may be meant for a wrapper such as sh -c.
fn refuse_dashes(all_names: [Name]) {
  name = all_names.first_where(one => one.starts_with("-")) else return
  remedy = "put ./ before it, or give --allow-dashes"
  fail CannotStart {
    message: "the name {report.quoted(name)} could be taken for an option; {remedy}",
  }
}

// Says which option would have resolved more names.
fn advice(options: Options, splitter: Splitter, narrower: Narrower) -> Str? {
  has_unsplit = splitter.runs.any(run => run.is_unsplit_failure())
  if not has_unsplit and not narrower.is_out_of_budget() { return none }
  if options.repeatable { return "the budget ran out; raise --budget to go further" }
  "if the command is safe to repeat, --repeatable splits the batches that fail"
}

// Narrowing comes after splitting, so that it never spends runs that could have isolated a bad
// name. Only when both are over is it known which names are left to be tried together.
fn search(all_names: [Name], edit session: Session, edit splitter: Splitter) -> Narrower {
  // Splitting and narrowing share one budget.
  claim if succeeds {
    exec.start.calls.size <= splitter.packed.size + splitter.budget
  }

  claim splitter.packed == old splitter.packed and splitter.budget == old splitter.budget

  // An ordinary write to standard error would keep a signal from being noticed.
  claim never uses Stderr except [Errors.write]

  // Every run fits any room that the packed batches do, if it allows for the word before a name.
  claim before exec.start(command, _) {
    command.words().is_empty() or every room: Room {
      if room.word_cost == (old session.checker).added_per_name()
          and every batch in old splitter.packed { fits(batch, all_names, room) } {
        total_cost(raw(command.words()))
          <= total_cost((old session.checker).own_words()) + room.bytes
      }
    }
  }

  // Every batch whose halves both passed is narrowed, and no other but those with untried names.
  claim result.joint_batches() == verdicts.joint_failures(splitter.runs)
  claim any untried.find(_, _, _, _) returned found {
    result.batches()
      == result.joint_batches() + untried.worth_running(found, splitter.runs).map(one => one.batch)
  }

  session.split(all_names, edit splitter)
  var narrower = Narrower.new(verdicts.joint_failures(splitter.runs), splitter.budget_left())
  prove every room: Room {
    if every batch in splitter.packed { fits(batch, all_names, room) } {
      every batch in narrower.batches() { fits(batch, all_names, room) }
    }
  } by {
    splitting.what_ran_fits(splitter, all_names, room)
  }

  session.narrow(all_names, edit narrower)
  judged = verdicts.judge(all_names.size, splitter.runs, narrower.suspects())
  all_untried = untried.find(splitter.packed, judged, splitter.runs, narrower.narrowings)
  narrower.add(untried.worth_running(all_untried, splitter.runs))
  prove every room: Room {
    if every batch in splitter.packed { fits(batch, all_names, room) } {
      every batch in narrower.batches() { fits(batch, all_names, room) }
    }
  }

  session.narrow(all_names, edit narrower)
  narrower
}

// Saves the lists and reports what was found.
fn conclude(
  options: Options,
  all_names: [Name],
  room: Room,
  session: Session,
  splitter: Splitter,
  narrower: Narrower,
) -> Ending {
  judged = verdicts.judge(all_names.size, splitter.runs, narrower.suspects())
  narrowings = narrower.in_order()
  unprinted = session.unprinted.sorted_by(batch => batch.start)
  var troubles = copy session.troubles
  if options.lists?.path() is some(path) {
    timeouts = verdicts.timed_out_alone(splitter.runs)
    Lists(all_names, judged, narrowings, unprinted, timeouts, options.separator())
        .save(path) catch e {
      troubles.push("can't save the lists: {e}")
    }
  }

  for line in report.findings(all_names, room, splitter, judged) { say(line) }
  for narrowing in narrowings {
    for line in report.joint_failure(all_names, narrowing) { say(line) }
  }

  for batch in verdicts.slow_batches(splitter.runs) { say(report.slow_batch(all_names, batch)) }
  for one in untried.find(splitter.packed, judged, splitter.runs, narrowings) {
    say(report.not_tried_together(all_names, one))
  }

  if advice(options, splitter, narrower) is some(line) { say(line) }
  for batch in unprinted { say(report.lost_output(all_names, batch)) }
  for trouble in troubles { say(trouble) }
  if session.timeout_count > 0 { say(report.timeouts(session.timeout_count)) }
  say(report.totals(judged, session.run_count))

  if not troubles.is_empty() { return :trouble }
  if session.timeout_count > 0 { return :some_failed }
  is_clean = judged.all(verdict => verdict is :passed) and narrowings.is_empty()
  if is_clean { :all_passed } else { :some_failed }
}

fn run(options: Options) -> Ending {
  // Beyond one run of each packed batch, the command is started no more often than the budget
  // allows.
  claim not exec.start called or any packing.pack(_, _) returned batches {
    exec.start.calls.size <= batches.size + options.retry_budget()
  }

  // No run is larger than the system's limit.
  claim before exec.start(command, _) {
    command.words().is_empty() or system_accepts(total_cost(raw(command.words())))
  }

  // Unless that's allowed, no run is given a name that it could take for an option.
  claim before pool.Pool.start(_, _, given) {
    options.allow_dashes or every name in given { name.first() != '-' }
  }

  if options.lists?.path() is some(path) {
    lists.prepare(path) catch e { fail CannotStart { message: "can't save the lists: {e}" } }
  }

  all_names = read_names(options.separator())
  if not options.allow_dashes { refuse_dashes(all_names) }
  checker = options.checker()
  room = Room {
    bytes: bytes_for_names(checker),
    names: options.max_names,
    word_cost: checker.word_cost(),
  }

  var splitter = Splitter.new(packing.pack(all_names, room), options.retry_budget())
  var session = Session.new(checker)
  (ending, signal) = sockets.until_signal([:int, :term, :hup], time_to_stop, () => {
    narrower = search(all_names, edit session, edit splitter)
    tasks.uncanceled(forever, () => conclude(options, all_names, room, session, splitter, narrower))
  })

  // Shells expect a program to end by the signal that it received.
  if signal is some(received) { Signals.exit_with_signal(received) }
  ending
}

fn main() -> u8 {
  options = cli.read<Options>("culprit") catch e { return cli.report(e) }
  ending = run(options) catch e {
    say(e.message)
    Ending.trouble
  }

  ending.exit_code
}
