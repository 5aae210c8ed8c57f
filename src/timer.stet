// Keeps one run to its time limit.
//
// The timeout of std/children won't do. If the command has exited and left a process holding its
// output, that reports the command's own exit, and kills the group with no SIGTERM or grace.
import exec
import net
import unix

// How long a run that's being stopped has between SIGTERM and SIGKILL.
pub const grace = 2s

// A run may be over with a pipe's worth of output unread, as after Ctrl-Z. That's 1 MiB at most,
// unless root has raised it. Each look at the runs reads 64 KB, if it's given the time.
const looks_to_empty_a_pipe = 64
const time_to_read = 20ms

// In `leftovers_warned`, the command had exited before the limit, and its group has had SIGTERM.
type Stage = running | over | leftovers_warned(group: Int) | stopping

// `due` is when the stage ends.
pub type Timer {
  child: exec.ChildId,
  stdout: net.ConnId,
  due: MonotonicTime,
  stage: Stage = :running,
  late_looks: Size = 0,
}

pub spec fn Timer.has_run_out(self) -> Bool { @stage is :leftovers_warned(_) | :stopping }

// For a command that has just started.
pub fn Timer.start(child: exec.ChildId, limit: Duration) -> Timer {
  claim not result.has_run_out()
  claim last Clock.monotonic() returned started and result.due == started + limit

  stdout = Exec.stream(child, :output) else panic("a run's output is a pipe")
  Timer { child, stdout, due: Clock.monotonic() + limit }
}

// How long the run can go without a look.
pub fn Timer.time_left(self, now: MonotonicTime) -> Duration {
  match @stage {
    :over | :stopping => forever
    :running if @late_looks > 0 => time_to_read
    :running | :leftovers_warned(_) => max(@due - now, 0s)
  }
}

// Call this after each look at the runs, with the time at which the look began. It's true once, if
// the run has to be stopped by `Children.stop`.
pub fn Timer.is_time_to_stop(edit self, now: MonotonicTime) -> Bool {
  // Nothing happens to a run before its limit.
  claim if now < old @due {
    not result and identical(self, old self) and Exec.signal never called
  }

  // A run that's stopped or signaled has timed out, and that's never taken back.
  claim if result or Exec.signal called or (old self).has_run_out() { @has_run_out() }

  if now < @due or @stage is :over | :stopping { return false }
  if @stage is :leftovers_warned(_) or not Exec.has_ended(@child) {
    @stage = :stopping
    return true
  }

  if not Net.is_open(@stdout) {
    @stage = :over  // Only its errors are still being read.
  } else if Net.peek(@stdout) is :has_input and @late_looks < looks_to_empty_a_pipe {
    @late_looks += 1
  } else {
    _ = Exec.signal(@child, :term, group: true)
    _ = Exec.signal(@child, :cont, group: true)
    @stage = :leftovers_warned(Exec.pid(@child))
    @due = Clock.monotonic() + grace
  }

  false
}

// Call this as soon as the run has ended. Returns the status to go by.
pub fn Timer.finish(self, status: exec.ExitStatus) -> exec.ExitStatus {
  claim if @has_run_out() { result is :timed_out } else { result == status }

  // If the run ended during our own grace, std/children has left the rest of its group alive. After
  // a cancel it hasn't, and the group may have been gone long enough for its number to be reused.
  if @stage is :leftovers_warned(group) and status is not :canceled {
    _ = unix.ProcessControl.signal_group(group, :kill)
  }

  if @stage is :leftovers_warned(_) | :stopping { :timed_out } else { status }
}
