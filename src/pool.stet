// Runs the user's command on several lists of names at once, and keeps each run's output apart.
import children { Children }
import exec
import system
import tasks
import ./names { Name }
import ./spool { Spool }

// How long an interrupted run has between SIGTERM and SIGKILL.
const grace = 2s

pub type JobCount = Int where it >= 1

// The command that gets the names after its own arguments, and how many copies may run at once.
pub data Checker { program: Text, arguments: List<Text>, jobs: JobCount }

// Returns how many runs this program can hold open, given its limit on open files. Each takes two
// pipes, a handle on its process and up to two temporary files.
pub fn most_jobs(open_files: Int) -> JobCount {
  kept_for_itself = 32
  max((open_files - kept_for_itself) / 5, 1)
}

// The bytes that the kernel is given for these words.
pub spec fn raw(words: [Text]) -> [List<u8>] { words.map(word => system.raw_name_bytes(word)) }

pub spec fn Checker.own_words(self) -> [List<u8>] { raw([@program] + @arguments) }

pub data Output { stdout: Spool, stderr: Spool }

pub data Ended<K> { key: K, status: exec.ExitStatus, output: Output }

// Each run has a key of the caller's, which no other that's still running may share.
pub type Pool<K: Key> {
  pub readonly checker: Checker,
  children: Children<K>,
  outputs: Map<K, Output>,
  is_stopping: Bool = false,
}

pub fn Pool.new<K: Key + Copy>(checker: Checker) -> Pool<K> {
  Pool { checker, children: Children<K>.new(max_queued_bytes: 0), outputs: Map() }
}

pub fn Pool.has_room<K: Key>(self) -> Bool { @outputs.size < @checker.jobs }

// If the command can't be started, `next_ended` says so.
pub fn Pool.start<K: Key + Copy>(edit self, key: K, names: [Name]) {
  from key

  // The names reach the command byte for byte, after its own arguments. A command has no words if
  // std refuses it, and then nothing is run.
  claim before exec.start(command, _) {
    command.words().is_empty() or raw(command.words()) == (old @checker).own_words() + names
  }

  arguments = @checker.arguments + names.map(name => system.decode_file_name(name))
  options = exec.Start { input: :discard, output: :pipe, error: :pipe, group: :new_group }
  started = exec.start(exec.any_program(@checker.program, arguments), options)
  if not @children.add(key, started, stop: exec.StopOptions { grace }) {
    panic("two runs have the same key")
  }

  @outputs[key] = Output { stdout: Spool.new(), stderr: Spool.new() }
}

// Waits for a run to end. Returns none if nothing is running. Once the task is canceled, the runs
// are stopped, and end as `:canceled` however they exit.
pub fn Pool.next_ended<K: Key + Copy>(edit self) -> Ended<K>? {
  while not @children.is_empty() {
    match @children.next() {
      some(:output(key, bytes)) => @output_of(key).stdout.add(bytes)
      some(:error(key, bytes)) => @output_of(key).stderr.add(bytes)
      some(:exited(key, result)) => {
        output = @outputs.swap_remove(key) else panic("each run has an output")
        return Ended { key, status: result.status, output }
      }
      some(:writable(_)) => panic("nothing is sent to a run")
      none => @wait()
    }
  }

  none
}

fn Pool.wait<K: Key + Copy>(edit self) {
  if not tasks.is_canceled() { return @children.wait() }
  if not @is_stopping {
    @is_stopping = true
    for key, _ in @outputs { @children.stop(key) }
  }

  tasks.uncanceled(forever, () => @children.wait())
}

fn Pool.output_of<K: Key>(self, key: K) -> edit Output {
  @outputs.get(key) else panic("each run has an output")
}
