import exec { FakeExec, FakeStreams, Script, Scripts }

with Exec, Scripts = FakeExec.new(), Net = FakeStreams.new()

fn new_pool(jobs: JobCount) -> Pool<Int> {
  Pool.new(Checker { program: "check", arguments: ["-q"], jobs })
}

fn text_of(spool: Spool) -> Text {
  var text = ""
  spool.read_with(piece => text.add(piece.utf8_lossy()))
  text
}

test "each name is one argument, after the command's own" {
  Exec.register("check", Script {})
  var pool = new_pool(1)
  pool.start(0, [copy "a b".bytes, copy "c\nd".bytes])
  expect Exec.calls == [["check", "-q", "a b", "c\nd"]]
}

test "runs that write at the same time keep their output apart" {
  slow = Script { steps: [:stdout("a1"), :sleep(3s), :stdout("a2")] }
  quick = Script { code: 3, steps: [:sleep(1s), :stdout("b1"), :stderr("b2")] }
  Exec.register("check", slow, ["a"])
  Exec.register("check", quick, ["b"])
  var pool = new_pool(2)
  pool.start(0, [copy "a".bytes])
  expect pool.has_room()
  pool.start(1, [copy "b".bytes])
  expect not pool.has_room()

  expect pool.next_ended() is some(first)
    and first.key == 1
    and first.status is :exited(3)
    and text_of(first.output.stdout) == "b1"
    and text_of(first.output.stderr) == "b2"
  expect pool.has_room()
  expect pool.next_ended() is some(second)
    and second.key == 0
    and second.status is :exited(0)
    and text_of(second.output.stdout) == "a1a2"
  expect pool.next_ended() is none
}

test "a command that can't be started ends at once" {
  var pool = new_pool(1)
  pool.start(0, [copy "a".bytes])
  expect pool.next_ended() is some(ended) and ended.status is :failed(:missing)
}
