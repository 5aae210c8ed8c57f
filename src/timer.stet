// Keeps one run to its time limit, and gives it its grace when that or a signal stops it.
//
// std/children won't do by itself. If the command has exited and left a process holding its output,
// a timeout or a stop reports the command's own exit, and kills the group with no SIGTERM or grace.
import exec
import net
import unix

// How long a run that's being stopped has between SIGTERM and SIGKILL.
pub const grace = 2s

// A run may be over with a pipe's worth of output unread, as after Ctrl-Z. That's 1 MiB at most,
// unless root has raised it. Each look at the runs reads 64 KB, if it's given the time.
const looks_to_empty_a_pipe = 64
const time_to_read = 20ms

// In `leftovers_warned`, the command had already exited, and its group has had SIGTERM.
type Stage = running | over | leftovers_warned(group: Int) | stopping

// `due` is when the stage ends. If `is_interrupted`, a signal stopped the run before its limit did.
pub type Timer {
  child: exec.ChildId,
  stdout: net.ConnId,
  due: MonotonicTime,
  stage: Stage = :running,
  late_looks: Size = 0,
  is_interrupted: Bool = false,
}

pub spec fn Timer.has_run_out(self) -> Bool {
  @stage is :leftovers_warned(_) | :stopping and not @is_interrupted
}

// For a command that has just started.
pub fn Timer.start(child: exec.ChildId, limit: Duration) -> Timer {
  claim not result.has_run_out() and not result.is_interrupted
  claim last Clock.monotonic() returned started and result.due == started + limit

  stdout = Exec.stream(child, :output) else panic("a run's output is a pipe")
  Timer { child, stdout, due: Clock.monotonic() + limit }
}

// How long the run can go without a look.
pub fn Timer.time_left(self, now: MonotonicTime) -> Duration {
  match @stage {
    :over | :stopping => forever
    :running if @late_looks > 0 => time_to_read
    :running | :leftovers_warned(_) => max(@due - now, 0s)
  }
}

// Call this after each look at the runs, with the time at which the look began. It's true once, if
// the run has to be stopped by `Children.stop`.
pub fn Timer.is_time_to_stop(edit self, now: MonotonicTime) -> Bool {
  // Nothing happens to a run before its limit, or during the grace of its leftovers.
  claim if now < old @due {
    not result and identical(self, old self) and Exec.signal never called
  }

  // A run that's stopped or signaled has timed out, unless it was interrupted first. Neither is
  // ever taken back.
  claim @is_interrupted == old @is_interrupted
  claim if result or Exec.signal called or (old self).has_run_out() {
    @has_run_out() or @is_interrupted
  }

  if now < @due or @stage is :over | :stopping { return false }
  if @stage is :leftovers_warned(_) or not Exec.has_ended(@child) {
    @stage = :stopping
    return true
  }

  if not Net.is_open(@stdout) {
    @stage = :over  // Only its errors are still being read.
  } else if Net.peek(@stdout) is :has_input and @late_looks < looks_to_empty_a_pipe {
    @late_looks += 1
  } else {
    @warn_leftovers()
  }

  false
}

// Call this at a signal. It's true if the run has to be stopped by `Children.stop` now.
pub fn Timer.interrupt(edit self) -> Bool {
  // A run that has timed out stays so, and keeps the rest of its grace.
  claim if (old self).has_run_out() {
    not result and identical(self, old self) and Exec.signal never called
  } else {
    @is_interrupted
  }

  // std/children is never left to kill a run that isn't over without a warning.
  claim if result {
    Exec.has_ended(_) returned false or Net.is_open(_) returned false
  }

  // Any other that isn't being stopped gets SIGTERM here, and then 2 seconds.
  claim if old @stage is :running | :over and not result {
    Exec.signal(_, :term, true) called and last Clock.monotonic() returned now and @due == now + 2s
  }

  if @stage is :leftovers_warned(_) | :stopping { return false }
  @is_interrupted = true
  if Exec.has_ended(@child) and Net.is_open(@stdout) {
    @warn_leftovers()
    return false
  }

  @stage = :stopping
  true
}

fn Timer.warn_leftovers(edit self) {
  _ = Exec.signal(@child, :term, group: true)
  _ = Exec.signal(@child, :cont, group: true)
  @stage = :leftovers_warned(Exec.pid(@child))
  @due = Clock.monotonic() + grace
}

// Call this as soon as the run has ended. Returns the status to go by.
pub fn Timer.finish(self, status: exec.ExitStatus) -> exec.ExitStatus {
  claim if @has_run_out() {
    result is :timed_out
  } else if @is_interrupted {
    result is :canceled
  } else {
    result == status
  }

  // If the run ended during our own grace, std/children has left the rest of its group alive.
  if @stage is :leftovers_warned(group) { _ = unix.ProcessControl.signal_group(group, :kill) }

  // How the command exited is ignored. It may have exited with 0 long ago, and left the work to a
  // process that was only stopped now.
  if @is_interrupted { return :canceled }
  if @stage is :leftovers_warned(_) | :stopping { :timed_out } else { status }
}
