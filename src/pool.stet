// Runs the user's command on several lists of names at once, and keeps each run's output apart.
import children { Children }
import exec
import system
import tasks
import ./names { Name }
import ./packing { Room, total_cost }
import ./spool { Spool }
import ./time_limit { TimeLimit }
import ./timer { Timer, grace }

// A run has to be over 3 seconds after its limit, even if its command is stuck in the kernel.
const stop_in_time = exec.StopOptions { grace, after_kill: 500ms }

pub type JobCount = Int where it >= 1

// The command that gets the names after its own arguments, and how many copies may run at once.
pub data Checker {
  program: Text,
  arguments: List<Text>,
  before_each: Text? = none,
  jobs: JobCount,
  limit: TimeLimit? = none,
}

// Returns how many runs this program can hold open, given its limit on open files. Each takes two
// pipes, a handle on its process and up to two temporary files.
pub fn most_jobs(open_files: Int) -> JobCount {
  kept_for_itself = 32
  max((open_files - kept_for_itself) / 5, 1)
}

// The bytes that the kernel is given for these words.
pub spec fn raw(words: [Text]) -> [List<u8>] { words.map(word => system.raw_name_bytes(word)) }

pub spec fn Checker.own_words(self) -> [List<u8>] { raw([@program] + @arguments) }

spec fn by_turns(word: List<u8>, names: [Name]) -> [List<u8>] {
  // No name is without its word, and nothing else is among them.
  claim result.size == 2 * names.size
  claim every at, name in names { result[2 * at] == word and result[2 * at + 1] == name }

  claim total_cost(result) == total_cost(names) + names.size * (word.size + 9)

  last = names.last() else return []
  by_turns(word, names[..names.size - 1]) + [word, last]
}

// What a run is given after the command's own words.
spec fn Checker.words_for(self, names: [Name]) -> [List<u8>] {
  claim total_cost(result) == total_cost(names) + names.size * @added_per_name()

  word = @before_each else return names
  by_turns(system.raw_name_bytes(word), names)
}

// What the word before a name takes of the system's limit.
pub spec fn Checker.added_per_name(self) -> Int {
  if @before_each is some(word) { system.raw_name_bytes(word).size + 9 } else { 0 }
}

pub fn Checker.word_cost(self) -> Size {
  claim result == @added_per_name()

  word = @before_each else return 0
  Size(packing.cost(system.raw_name_bytes(word)))
}

fn Checker.arguments_for(self, names: [Name]) -> List<Text> {
  claim raw(result) == raw(@arguments) + @words_for(names)

  var arguments = copy @arguments
  for name in names {
    if @before_each is some(word) { arguments.push(word) }
    arguments.push(system.decode_file_name(name))
  }

  arguments
}

pub data Output { stdout: Spool, stderr: Spool }

pub data Ended<K> { key: K, status: exec.ExitStatus, output: Output }

// Each run has a key of the caller's, which no other that's still running may share. `outputs` has
// those that are running, `timers` those of them that started, and `ended` those that `next_ended`
// has yet to return.
pub type Pool<K: Key> {
  pub readonly checker: Checker,
  children: Children<K>,
  outputs: Map<K, Output>,
  timers: Map<K, Timer>,
  ended: Deque<Ended<K>>,
}

pub fn Pool.new<K: Key + Copy>(checker: Checker) -> Pool<K> {
  Pool {
    checker,
    children: Children<K>.new(max_queued_bytes: 0),
    outputs: Map(),
    timers: Map(),
    ended: Deque(),
  }
}

pub fn Pool.has_room<K: Key>(self) -> Bool { @outputs.size + @ended.size < @checker.jobs }

// If the command can't be started, `next_ended` says so.
pub fn Pool.start<K: Key + Copy>(edit self, key: K, names: [Name]) {
  from key

  // The names reach the command byte for byte, after its own arguments, and each after any word
  // that goes before it. A command has no words if std refuses it, and then nothing is run.
  claim before exec.start(command, _) {
    command.words().is_empty()
      or raw(command.words()) == (old @checker).own_words() + (old @checker).words_for(names)
  }

  // So it's no larger than the packing allowed for.
  claim before exec.start(command, _) {
    command.words().is_empty() or every room: Room {
      if room.word_cost == (old @checker).added_per_name() and room.holds(names) {
        total_cost(raw(command.words())) <= total_cost((old @checker).own_words()) + room.bytes
      }
    }
  }

  // A run can't write to this program's streams by having them as its own.
  claim before exec.start(_, setup) { setup.output is :pipe and setup.error is :pipe }

  arguments = @checker.arguments_for(names)
  options = exec.Start {
    input: :discard,
    output: :pipe,
    error: :pipe,
    group: :new_group,
    passes_inherited_fds: true,
  }

  // If a signal cut the start short, the command would be killed with no grace.
  started = as_cleanup(() => exec.start(exec.any_program(@checker.program, arguments), options))
  if started is :started(child) {
    @timers[key] = Timer.start(child.id(), @checker.limit?.for_run(names.size) else forever)
  }

  stop = if @checker.limit is none { exec.StopOptions { grace } } else { stop_in_time }
  if not @children.add(key, started, stop: stop) { panic("two runs have the same key") }
  @outputs[key] = Output { stdout: Spool.new(), stderr: Spool.new() }
  @keep_up()
}

// Waits for a run to end. Returns none if nothing is running. Once the task is canceled, the runs
// are stopped, and end as `:canceled` however they exit. One that wasn't over at its limit ends as
// `:timed_out`, whatever happens next.
pub fn Pool.next_ended<K: Key + Copy>(edit self) -> Ended<K>? {
  @keep_up()
  while @ended.is_empty() and not @outputs.is_empty() {
    if tasks.is_canceled() { @stop_runs() } else { @collect() }
  }

  @ended.pop_front()
}

// Does `work`, which may wait. Meanwhile the runs' ends are noted as they come, their limits are
// kept, and a cancel stops the runs at once.
pub fn Pool.tend_during<K: Key + Copy>(edit self, work: fn()) {
  finished = tasks.Notify.new()
  tasks.cancel_when_with(
    edit self,
    () => {
      work()
      finished.wake_all()
    },
    (edit pool) => finished.watch(watch => {
      while not tasks.is_canceled() { pool.collect() }

      // The end of the work cancels this side too, but that's no reason to stop the runs.
      if not watch.was_woken() { pool.stop_runs() }
    }),
  )
}

// Looks after the runs without waiting, since a long series of starts or ends could outlast a
// limit.
fn Pool.keep_up<K: Key + Copy>(edit self) {
  if @checker.limit is not none and not @timers.is_empty() { @collect(patience: 0s) }
}

// Waits for output, an end or a timer, and keeps all that has come.
fn Pool.collect<K: Key + Copy>(edit self, patience: Duration = forever) {
  // The clock is read first, so that a run times out only if it's seen going after its limit.
  now = Clock.monotonic()
  var wait = patience
  for _, timer in @timers { wait = min(wait, timer.time_left(now)) }
  tasks.limit_waits(wait, () => @children.wait())
  while @children.next() is some(event) {
    match event {
      :output(key, bytes) => @output_of(key).stdout.add(bytes)
      :error(key, bytes) => @output_of(key).stderr.add(bytes)
      :exited(key, result) => @end(key, result.status)
      :writable(_) => panic("nothing is sent to a run")
    }
  }

  for key, edit timer in @timers {
    if timer.is_time_to_stop(now) { @children.stop(key) }
  }
}

// The runs have their grace side by side. It doesn't come out of the time for cleanups, which a
// slow reader may have used up.
fn Pool.stop_runs<K: Key + Copy>(edit self) {
  for key, edit timer in @timers {
    if timer.interrupt() { @children.stop(key) }
  }

  tasks.uncanceled(forever, () => {
    while not @outputs.is_empty() { @collect() }
  })
}

fn Pool.end<K: Key + Copy>(edit self, key: K, status: exec.ExitStatus) {
  from key

  output = @outputs.swap_remove(key) else panic("each run has an output")
  ending = if @timers.swap_remove(key) is some(timer) { timer.finish(status) } else { status }
  @ended.push_back(Ended { key, status: ending, output })
}

fn Pool.output_of<K: Key>(self, key: K) -> edit Output {
  @outputs.get(key) else panic("each run has an output")
}
