import exec { FakeExec, FakeStreams, Scripts }

with Exec, Scripts = FakeExec.new(), Net = FakeStreams.new()

test "a run that dies as this program is being stopped is no name's fault" {
  var session = Session.new(Checker { program: "check", arguments: [], jobs: 1 })
  expect session.note_end(:killed(15)) == :failed
  _ = tasks.within(1s, () => {
    _ = tasks.sleep(2s)
    expect session.note_end(:killed(15)) == :unknown
    expect session.note_end(:exited(0)) == :passed
  })

  // Here the stop comes just after the run's death.
  signal = each(1, 2, 15)
  death: exec.ExitStatus = each(:killed(signal), :exited(128 + signal))
  _ = tasks.within(20ms, () => { expect session.note_end(death) == :unknown })
  expect session.troubles.is_empty()
}
