// These tests run the real main on a simulated machine.
import exec { Script }
import tasks
import unix { SignalKind }
import server/scenarios {
  CommandResult, check_concurrent, read_file, read_file_bytes, run_command, start_command,
  write_file,
}

with scenarios

// Runs a scene in which `check` succeeds, unless the test registers another script for some names.
fn with_checker(scene: fn()) {
  scenarios.run(main, autostart: false, () => {
    Exec.only_scripts = true
    Exec.register("check", Script { steps: [:stdout("fine\n")] })
    scene()
  })
}

// Makes `check` fail whenever it's given all of these names.
fn reject(together: [Text]) {
  Exec.register("check", Script { code: 3, steps: [:stdout("no good\n")] }, together)
}

fn said(lines: [Str]) -> Text { lines.map(line => "{line}\n").join("") }

test "names that all pass take one run" {
  with_checker(() => {
    expect run_command("check -r", input: "a b\nc\n") == CommandResult {
      stdout: "fine\n",
      stderr: "culprit: 2 names in 1 run: 2 passed, 0 failed, 0 unresolved\n",
    }

    expect Exec.calls.last() == ["check", "-r", "a b", "c"]
  })
}

test "what a successful run wrote to standard error is passed on, as whole lines" {
  with_checker(() => {
    Exec.register("check", Script { steps: [:stderr("a is "), :stdout("fine"), :stderr("dated")] })
    expect run_command("check", input: "a\n") == CommandResult {
      stdout: "fine",
      stderr: said(["a is dated", "culprit: 1 name in 1 run: 1 passed, 0 failed, 0 unresolved"]),
    }
  })
}

test "with --allow-dashes, a name that looks like an option is passed as it is" {
  with_checker(() => {
    expect run_command("--allow-dashes check", input: "a\n--help\n-\n-x y\n") == CommandResult {
      stdout: "fine\n",
      stderr: "culprit: 4 names in 1 run: 4 passed, 0 failed, 0 unresolved\n",
    }

    expect Exec.calls.last() == ["check", "a", "--help", "-", "-x y"]
  })
}

test "a name that could be taken for an option is refused, even after a --" {
  with_checker(() => {
    expect run_command("-n 1 check {each("", "--")}", input: "a\n--help\nb\n-c\n")
      == CommandResult {
        exit_code: 2,
        stderr: said([
          "culprit: the name --help could be taken for an option; "
            + "put ./ before it, or give --allow-dashes",
        ]),
      }

    expect not Exec.calls.any(words => words[0] == "check")
  })
}

test "no names, no run" {
  with_checker(() => {
    expect run_command("check")
      == CommandResult { stderr: "culprit: 0 names in 0 runs: 0 passed, 0 failed, 0 unresolved\n" }
  })
}

test "a bad name is isolated, and only its own failure is shown" {
  with_checker(() => {
    reject(["c\nc"])
    expect run_command("-0r check", input: "a\0b\0c\nc\0d\0") == CommandResult {
      exit_code: 1,
      stdout: "fine\nfine\n",
      stderr: said([
        `culprit: $'c\nc': exit code 3`,
        "no good",
        `culprit: failed alone: $'c\nc'`,
        "culprit: 4 names in 6 runs: 3 passed, 1 failed, 0 unresolved",
      ]),
    }
  })
}

test "a command isn't repeated unless that's declared safe" {
  with_checker(() => {
    reject(["a"])
    expect run_command("-n 2 check", input: "a\nb\nc\n") == CommandResult {
      exit_code: 1,
      stdout: "fine\n",
      stderr: said([
        "culprit: 2 names from a to b: exit code 3",
        "no good",
        "culprit: unresolved (failed as a batch that wasn't split): 2 names from a to b",
        "culprit: if the command is safe to repeat, --repeatable splits the batches that fail",
        "culprit: 3 names in 2 runs: 1 passed, 0 failed, 2 unresolved",
      ]),
    }
  })
}

test "names that the budget doesn't reach are unresolved" {
  with_checker(() => {
    reject(["a"])
    expect run_command("-r --budget 3 check", input: "a\nb\nc\nd\n").stderr.ends_with(said([
      "culprit: the budget ran out; raise --budget to go further",
      "culprit: 4 names in 3 runs: 2 passed, 0 failed, 2 unresolved",
    ]))
  })
}

fn numbers_to(last: Size) -> Text { List.filled_by(last, index => "{index + 1}\n").join("") }

// Isolating all of these names would take 1,022 repeats.
test "the budget is 1000 runs unless another is given" {
  with_checker(() => {
    reject([])
    expect run_command("-r check", input: numbers_to(512)).stderr.contains("names in 1,001 runs")
  })
}

test "a failing batch whose halves both pass is reported as such" {
  with_checker(() => {
    reject(["a", "d"])
    expect run_command("-r -b 2 check", input: "a\nb\nc\nd\n") == CommandResult {
      exit_code: 1,
      stdout: "fine\nfine\n",
      stderr: said([
        "culprit: failed, but both halves passed: 4 names from a to d",
        "culprit:   unresolved (not narrowed down): a b c d",
        "culprit: the budget ran out; raise --budget to go further",
        "culprit: 4 names in 3 runs: 0 passed, 0 failed, 4 unresolved",
      ]),
    }
  })
}

test "every batch whose halves both pass is reported, with its own combination" {
  with_checker(() => {
    reject(["a", "b"])
    reject(["c", "d"])
    result = run_command("-r -n 2 -P {each(1, 4)} check", input: "a\nb\nc\nd\n")
    expect result.exit_code == 1
    expect result.stderr.ends_with(said([
      "culprit: failed, but both halves passed: 2 names from a to b",
      "culprit:   unresolved (fail together): a b",
      "culprit: failed, but both halves passed: 2 names from c to d",
      "culprit:   unresolved (fail together): c d",
      "culprit: 4 names in 8 runs: 0 passed, 0 failed, 4 unresolved",
    ]))
  })
}

test "the rest of the budget finds the names that fail together, and prints no output twice" {
  with_checker(() => {
    reject(["a", "d"])
    expect run_command("-r check", input: "a\nb\nc\nd\n") == CommandResult {
      exit_code: 1,
      stdout: "fine\nfine\n",
      stderr: said([
        "culprit: a d: exit code 3",
        "no good",
        "culprit: failed, but both halves passed: 4 names from a to d",
        "culprit:   unresolved (fail together): a d",
        "culprit: 4 names in 8 runs: 2 passed, 0 failed, 2 unresolved",
      ]),
    }
  })
}

test "narrowing that's cut short shows how far it got" {
  with_checker(() => {
    reject(["a", "d"])
    expect run_command("-r -b 5 check", input: "a\nb\nc\nd\n").stderr == said([
      "culprit: a c d: exit code 3",
      "no good",
      "culprit: failed, but both halves passed: 4 names from a to d",
      "culprit:   unresolved (not narrowed down): a b c d",
      "culprit:   of those, these fail together: a c d",
      "culprit: the budget ran out; raise --budget to go further",
      "culprit: 4 names in 6 runs: 0 passed, 0 failed, 4 unresolved",
    ])
  })
}

test "a batch that fails only once is reported, and blames no name" {
  with_checker(() => {
    Exec.register_once("check", Script { code: 1 })
    expect run_command("-r check", input: "a\nb\n") == CommandResult {
      exit_code: 1,
      stdout: "fine\nfine\n",
      stderr: said([
        "culprit: failed, but both halves passed: 2 names from a to b",
        "culprit:   it passed when it was run again",
        "culprit: 2 names in 4 runs: 2 passed, 0 failed, 0 unresolved",
      ]),
    }
  })
}

test "a bad name doesn't hide a combination" {
  with_checker(() => {
    reject(["1"])
    reject(["2", "4"])
    expect run_command("-r -P 1 -l out check", input: numbers_to(4)) == CommandResult {
      exit_code: 1,
      stdout: "fine\nfine\n",
      stderr: said([
        "culprit: 1: exit code 3",
        "no good",
        "culprit: 2 4: exit code 3",
        "no good",
        "culprit: failed alone: 1",
        "culprit: failed, but each had passed before: 3 names from 2 to 4",
        "culprit:   unresolved (fail together): 2 4",
        "culprit: 4 names in 9 runs: 1 passed, 1 failed, 2 unresolved",
      ]),
    }

    expect saved_lists() == "3\n|1\n|2\n4\n|2\n4\n\n"
  })
}

test "one combination doesn't hide another" {
  with_checker(() => {
    reject(["1", "2"])
    reject(["3", "7"])
    result = run_command("-r -P 1 -l out check", input: numbers_to(8))
    expect result.exit_code == 1 and result.stdout == "fine\n".repeat(4)
    expect saved_lists().replace("\n", " ") == "4 5 6 8 ||1 2 3 7 |1 2  3 7  "
  })
}

test "a batch's passed names get one more run, unless they have passed together already" {
  with_checker(() => {
    reject(["1"])
    result = run_command("-r -P 1 check", input: numbers_to(4))
    expect result.exit_code == 1 and result.stdout == "fine\nfine\n"
    expect result.stderr.ends_with(
      "1\nculprit: 4 names in 6 runs: 3 passed, 1 failed, 0 unresolved\n"
    )
    expect Exec.calls.last() == ["check", "2", "3", "4"]
    expect run_command("-r -P 1 check", input: numbers_to(3)).stderr
      .ends_with("1\nculprit: 3 names in 3 runs: 2 passed, 1 failed, 0 unresolved\n")
  })
}

test "names that the budget keeps from being tried together stay passed, and are reported" {
  with_checker(() => {
    reject(["1"])
    reject(["2", "4"])
    expect run_command("-r -P 1 -b 4 check", input: numbers_to(4)).stderr.ends_with(said([
      "culprit: passed, but not tried together: 3 names from 2 to 4",
      "culprit: the budget ran out; raise --budget to go further",
      "culprit: 4 names in 5 runs: 3 passed, 1 failed, 0 unresolved",
    ]))
    expect run_command("-r -P 1 -b 5 check", input: numbers_to(4)).stderr.ends_with(said([
      "culprit: failed, but each had passed before: 3 names from 2 to 4",
      "culprit:   unresolved (not narrowed down): 2 3 4",
      "culprit: the budget ran out; raise --budget to go further",
      "culprit: 4 names in 6 runs: 0 passed, 1 failed, 3 unresolved",
    ]))
  })
}

// With a budget of 5 the run that's stopped was the last one allowed, but a larger wouldn't help.
test "names that a signal keeps from being tried together stay passed, and are reported" {
  with_checker(() => {
    reject(["1"])
    reject_then_stall(["2", "4"])
    process = start_command("-r -P 1 -b {each(5, 9)} -l out check", piped_input: numbers_to(4))
    expect process.wait_for_exit(1m) is none
    process.signal(:term)
    expect process.wait_for_exit(5s) == 143
    expect process.stderr().ends_with(said([
      "culprit: passed, but not tried together: 3 names from 2 to 4",
      "culprit: 4 names in 6 runs: 3 passed, 1 failed, 0 unresolved",
    ]))
    expect saved_lists() == "2\n3\n4\n|1\n||"
  })
}

test "names that lost output keeps from being tried together are reported" {
  with_checker(() => {
    reject(["1"])
    Exec.register("check", Script {}, ["2"])  // So nothing is lost until 3 and 4 have passed.
    reject(["1", "2"])
    process = start_command("-r -P 1 check", piped_input: numbers_to(4))
    process.close_output()
    expect process.wait_for_exit(1m) == 2
    expect process.stderr().contains("passed, but not tried together: 3 names from 2 to 4\n")
    expect not process.stderr().contains("budget")
  })
}

test "passed names that fail together only once are reported, and stay passed" {
  with_checker(() => {
    reject(["1"])
    Exec.register_once("check", Script { code: 1 }, ["1", "4"])
    Exec.register_once("check", Script { code: 1 }, ["2", "4"])
    expect run_command("-r -P 1 check", input: numbers_to(4)).stderr.ends_with(said([
      "culprit: failed, but each had passed before: 3 names from 2 to 4",
      "culprit:   it passed when it was run again",
      "culprit: 4 names in 7 runs: 3 passed, 1 failed, 0 unresolved",
    ]))
  })
}

test "a hidden combination is saved at its batch's place, though it's found last" {
  with_checker(() => {
    reject(["1"])
    reject(["2", "4"])
    reject(["5", "6"])
    _ = run_command("-r -n 4 -l out check", input: numbers_to(6))
    expect read_file("out/combinations") == "2\n4\n\n5\n6\n\n"
  })
}

test "a command that's missing is no name's fault" {
  with_checker(() => {
    expect run_command("-r -n 1 -P 1 absent", input: "a\nb\nc\n") == CommandResult {
      exit_code: 2,
      stderr: said([
        "culprit: unresolved (the run didn't finish): a",
        "culprit: unresolved (still waiting to run): 2 names from b to c",
        "culprit: can't run absent: no such file or folder",
        "culprit: 3 names in 0 runs: 0 passed, 0 failed, 3 unresolved",
      ]),
    }
  })
}

test "as many batches run together as --jobs says" {
  with_checker(() => {
    Exec.register("check", Script { steps: [:sleep(1m)] })
    process = start_command("-n 1 -P 3 check", piped_input: "a\nb\nc\nd\ne\nf\n")
    expect process.wait_for_exit(119s) is none
    expect process.wait_for_exit(10s) == 0
  })
}

test "without --jobs, there's one run at a time for each CPU" {
  with_checker(() => {
    Exec.register("check", Script { steps: [:sleep(1m)] })
    cpus = unix.Process.cpu_count()
    expect cpus > 1
    _process = start_command("-n 1 check", piped_input: numbers_to(Size(cpus + 1)))
    _ = tasks.sleep(30s)
    expect Exec.calls.count(words => words[0] == "check") == cpus
  })
}

// Makes the pair fail together at once, and take an hour when it's run again.
fn reject_then_stall(pair: [Text]) {
  Exec.register_once("check", Script { code: 3 }, pair)
  Exec.register("check", Script { steps: [:sleep(1h)] }, pair)
}

test "narrowing keeps to --jobs, and a signal stops it without clearing a name" {
  with_checker(() => {
    reject_then_stall(["a", "b"])
    reject_then_stall(["c", "d"])
    process = start_command("-r -n 2 -P 1 -l out check", piped_input: "a\nb\nc\nd\ne\n")
    expect process.wait_for_exit(1m) is none
    process.signal(:term)
    expect process.wait_for_exit(5s) == 143
    expect process.stderr() == said([
      "culprit: failed, but both halves passed: 2 names from a to b",
      "culprit:   unresolved (not narrowed down): a b",
      "culprit: failed, but both halves passed: 2 names from c to d",
      "culprit:   unresolved (not narrowed down): c d",
      "culprit: 5 names in 8 runs: 1 passed, 0 failed, 4 unresolved",
    ])
    expect saved_lists() == "e\n||a\nb\nc\nd\n|"
  })
}

test "a run that ignores SIGTERM has two seconds before it's killed" {
  with_checker(() => {
    Exec.register("check", Script { steps: [:sleep(1h)], ignores_signals: true })
    process = start_command("check", piped_input: "a\n")
    expect process.wait_for_exit(1m) is none
    process.signal(:term)
    expect process.wait_for_exit(1900ms) is none
    expect process.wait_for_exit(1s) == 143
  })
}

test "no more runs start once the output has no reader" {
  with_checker(() => {
    process = start_command("-n 1 -P 1 check", piped_input: "a\nb\n")
    process.close_output()
    expect process.wait_for_exit(1m) == 2
    expect process.stderr().contains("output was lost")
    expect process.stderr().ends_with("2 names in 1 run: 1 passed, 0 failed, 1 unresolved\n")
  })
}

test "the runs whose output was lost are reported and saved in order, but not a silent one" {
  with_checker(() => {
    Exec.register("check", Script { steps: [:sleep(1s), :stdout("late\n")] }, ["a"])
    Exec.register("check", Script { steps: [:stderr("a remark\n")] }, ["c"])
    process = start_command("-0 -n 2 -P 3 -l out check", piped_input: "a\0b\0c\0d\0e\ne\0")
    process.close_output()
    expect process.wait_for_exit(1m) == 2
    expect process.stderr().lines().filter(line => line.contains("its output")) == [
      "culprit: passed, but its output was lost: 2 names from a to b",
      `culprit: passed, but its output was lost: $'e\ne'`,
    ]
    expect read_file("out/passed") == "a\0b\0c\0d\0e\ne\0"
    expect read_file("out/unprinted") == "a\0b\0e\ne\0"

    expect run_command("-l out check", input: "a\n").exit_code == 0
    expect read_file("out/unprinted") == ""
  })
}

test "narrowing doesn't start once the output has no reader" {
  with_checker(() => {
    reject(["a", "b"])
    process = start_command("-r -P 2 -l out check", piped_input: "a\nb\n")
    process.close_output()
    expect process.wait_for_exit(1m) == 2
    expect process.stderr().contains("both halves passed: 2 names from a to b")
    expect process.stderr().ends_with("2 names in 3 runs: 0 passed, 0 failed, 2 unresolved\n")
    expect read_file("out/unprinted") == "a\nb\n"
  })
}

test "a mistake in the options or the input runs nothing" {
  with_checker(() => {
    expect run_command(
      each("", "-b 5 check", "-r -b -1 check", "-P 0 check", "-n 0 check"),
      input: "a\n",
    ).exit_code == 2
    expect run_command("check", input: "a\0") == CommandResult {
      exit_code: 2,
      stderr: "culprit: the input has a NUL, so it needs --null\n",
    }

    expect not Exec.calls.any(words => words[0] == "check")
  })
}

// The saved files, with a bar between them.
fn saved_lists() -> Text {
  ["passed", "failed", "unresolved", "combinations"]
    .map(list => read_file("out/{list}") else "?")
    .join("|")
}

test "the lists are saved with the input's separator" {
  with_checker(() => {
    reject(["a a", "b\nb"])
    reject(["c"])
    expect run_command("-0r --lists out check", input: "a a\0b\nb\0c\0d\0d\0").exit_code == 1
    expect saved_lists() == "d\0|c\0|a a\0b\nb\0|a a\0b\nb\0\0"
    expect run_command("--lists out check", input: "d\n").exit_code == 0
    expect saved_lists() == "d\n|||"
  })
}

test "every bad name and combination is reported and saved, however many a batch has" {
  with_checker(() => {
    for together in ["a c", "b d", "e h", "i", "j"] {
      reject(together.words().map(word => copy word))
    }

    result = run_command("-r -n 4 -l out check", input: "a b c d e f g h i j k".replace(" ", "\n"))
    expect result.stderr.ends_with(said([
      "culprit: failed alone: i",
      "culprit: failed alone: j",
      "culprit: failed, but both halves passed: 4 names from a to d",
      "culprit:   unresolved (fail together): b d",
      "culprit:   unresolved (fail together): a c",
      "culprit: failed, but both halves passed: 4 names from e to h",
      "culprit:   unresolved (fail together): e h",
      "culprit: 11 names in 21 runs: 3 passed, 2 failed, 6 unresolved",
    ]))
    expect saved_lists().replace("\n", " ") == "f g k |i j |a b c d e h |b d  a c  e h  "
  })
}

test "any bytes reach the command and the lists unchanged" (
  drawn: List<Name>,
  separator: Separator,
) {
  var given = List<Name>(), input = List<u8>()
  for name in drawn {
    if name.is_empty() or name.has(0) or name.has(separator.byte) or given.has(name) { continue }
    given.push(name)
    input += name + [separator.byte]
  }

  if given.is_empty() { return }
  with_checker(() => {
    option = if separator is :nul { "-0" } else { "" }
    expect run_command("{option} --allow-dashes -l out check", input: input).exit_code == 0
    expect Exec.calls.last() is some(words)
      and words[1..].map(word => system.raw_name_bytes(word)) == given
    expect read_file_bytes("out/passed") == input
  })
}

type Shape = plain | dash_inside | after_space | in_folder | lone_dash | short_option | long_option

fn shaped(shape: Shape, number: Int) -> Text {
  match shape {
    :plain => "{number}"
    :dash_inside => "{number}-\t-"
    :after_space => " -{number}"
    :in_folder => "./-{number}"
    :lone_dash => "-"
    :short_option => "-{number}"
    :long_option => "--{number}"
  }
}

test "any name with a dash in front stops everything, unless that's allowed" (
  shapes: List<Shape>,
  separator: Separator,
  is_allowed: Bool,
) {
  var given = List<Text>()
  for number, shape in shapes { given.push_unique(shaped(shape, number)) }
  input = given.map(name => "{name}{Char(separator.byte)}").join("")
  with_checker(() => {
    _ = run_command("-l out absent", input: "earlier\n")
    lists_before = saved_lists()
    null = if separator is :nul { "-0" } else { "" }
    allow = if is_allowed { "--allow-dashes" } else { "" }
    result = run_command("{null} {allow} -n 2 -P 1 -l out check --", input: input)
    runs = Exec.calls.filter(words => words[0] == "check").map(words => copy words[2..])
    if not is_allowed and given.first_where(name => name[0] == '-') is some(first) {
      expect result.exit_code == 2 and result.stderr.starts_with("culprit: the name {first} could")
      expect runs.is_empty() and saved_lists() == lists_before
    } else {
      expect result.exit_code == 0 and result.stderr.lines().size == 1
      expect runs.join([]) == given and read_file("out/passed") == input
    }
  })
}

test "nothing runs if the lists couldn't be saved" {
  with_checker(() => {
    write_file("out", "")
    result = run_command("--lists out check", input: "a\n")
    expect result.exit_code == 2 and result.stderr.starts_with("culprit: can't save the lists")
    expect not Exec.calls.any(words => words[0] == "check")
  })
}

test "lists that can't be saved at the end are trouble, though every name passed" {
  with_checker(() => {
    write_file("out/failed/in-the-way", "")
    result = run_command("--lists out check", input: "a\n")
    expect result.exit_code == 2 and result.stderr.starts_with("culprit: can't save the lists")
    expect result.stdout == "fine\n" and read_file("out/passed") is none
  })
}

test "two sessions that save in one folder don't mix their lists" {
  with_checker(() => {
    reject(["b"])
    check_concurrent(
      "-r -l out check",
      "-r -l out check",
      first_input: "a\nb\n",
      second_input: "c\n",
    )
  })
}

test "whatever fails, the lists are all from one session, or the passed one is missing" {
  with_checker(() => {
    reject(["b"])
    _ = run_command("-l out check", input: "b\n")
    simulate(() => { _ = run_command("-l out check", input: "a\n") })
    lists = saved_lists()
    expect lists is "|b\n||" | "a\n|||" | "|a\n||" | "||a\n|" or lists.starts_with("?")
  })
}

test "whatever fails, an earlier session's unprinted names aren't left beside a new passed list" {
  with_checker(() => {
    earlier = start_command("-l out check", piped_input: "b\n")
    earlier.close_output()
    expect earlier.wait_for_exit(1m) == 2 and read_file("out/unprinted") == "b\n"
    simulate(() => { _ = run_command("-l out check", input: "a\n") })
    if read_file("out/passed") is some(passed) {
      expect (read_file("out/unprinted") == "b\n") == (passed == "b\n")
      expect read_file("out/unprinted") is not none
    }
  })
}

test "a signal stops the runs, blames no name, and still leaves the lists" {
  with_checker(() => {
    Exec.register(
      "check",
      Script { steps: [:stdout("half"), :sleep(1h)], ignores_signals: each(false, true) },
      ["b"],
    )
    process = start_command("-r -n 1 -P 1 -l out check", piped_input: "a\nb\nc\n")
    expect process.wait_for_exit(1m) is none
    signal = each(SignalKind.int, :term, :hup)
    process.signal(signal)
    expect process.wait_for_exit(5s) == 128 + signal.number
    expect process.stdout() == "fine\n"
    expect process.stderr() == said([
      "culprit: unresolved (the run didn't finish): b",
      "culprit: unresolved (still waiting to run): c",
      "culprit: 3 names in 2 runs: 1 passed, 0 failed, 2 unresolved",
    ])
    expect saved_lists() == "a\n||b\nc\n|"
  })
}

// Makes `check` take an hour whenever it's given all of these names.
fn hang(together: [Text]) {
  Exec.register("check", Script { steps: [:stdout("so far\n"), :sleep(1h)] }, together)
}

test "without --timeout, a run takes as long as it likes" {
  with_checker(() => {
    hang(["a"])
    expect start_command("check", piped_input: "a\n").wait_for_exit(2h) == 0
  })
}

test "a name that hangs is isolated, and what it printed is shown as a failure's is" {
  with_checker(() => {
    reject(["4"])
    hang(["2"])
    expect run_command("-r -P 1 -t 1 -l out check", input: numbers_to(4)) == CommandResult {
      exit_code: 1,
      stdout: "fine\nfine\n",
      stderr: said([
        "culprit: 2: timed out",
        "so far",
        "culprit: 4: exit code 3",
        "no good",
        "culprit: timed out alone: 2",
        "culprit: failed alone: 4",
        "culprit: 3 runs timed out",
        "culprit: 4 names in 8 runs: 2 passed, 2 failed, 0 unresolved",
      ]),
    }

    expect saved_lists() == "1\n3\n|2\n4\n||" and read_file("out/timeouts") == "2\n"
  })
}

test "a batch that timed out and can't be split is unresolved, with the usual advice" {
  with_checker(() => {
    hang(["2"])
    (options, remedy) = each(
      ("", "if the command is safe to repeat, --repeatable splits the batches that fail"),
      ("-r -b 1", "the budget ran out; raise --budget to go further"),
    )
    expect run_command("{options} -n 2 -P 1 --timeout 1 check", input: "1\n2\n3\n5\n")
      == CommandResult {
        exit_code: 1,
        stdout: "fine\n",
        stderr: said([
          "culprit: 2 names from 1 to 2: timed out",
          "so far",
          "culprit: unresolved (timed out as a batch that wasn't split): 2 names from 1 to 2",
          "culprit: {remedy}",
          "culprit: 1 run timed out",
          "culprit: 4 names in 2 runs: 2 passed, 0 failed, 2 unresolved",
        ]),
      }
  })
}

test "a run with more names gets longer" {
  with_checker(() => {
    Exec.register("check", Script { steps: [:sleep(2500ms), :stdout("fine\n")] })
    expect run_command("-n 3 -P 1 -t 0.5 --timeout-per-name 1 check", input: numbers_to(4))
      == CommandResult {
        exit_code: 1,
        stdout: "fine\n",
        stderr: said([
          "culprit: 4: timed out",
          "culprit: timed out alone: 4",
          "culprit: 1 run timed out",
          "culprit: 4 names in 2 runs: 3 passed, 1 failed, 0 unresolved",
        ]),
      }
  })
}

test "a limit that isn't reached changes nothing" {
  with_checker(() => {
    expect run_command("-t {each("0.25", "9".repeat(30))} check", input: "a\n")
      == run_command("check", input: "a\n")
  })
}

test "a wrong limit runs nothing" {
  with_checker(() => {
    wrong = each("0", "0.0", "-1", "1s", "1e3", "inf")
    options = each("-t {wrong}", "-t 1 --timeout-per-name {wrong}", "--timeout-per-name 1")
    result = run_command("{options} check", input: "a\n")
    expect result.exit_code == 2 and result.stderr.contains("--timeout")
    expect not Exec.calls.any(words => words[0] == "check")
  })
}

test "trouble still makes the exit code 2, and the count comes just before the totals" {
  with_checker(() => {
    hang(["a"])
    write_file("out/failed/in-the-way", "")
    result = run_command("-t 1 -l out check", input: "a\n")
    expect result.exit_code == 2 and result.stderr.contains("can't save the lists")
    expect result.stderr.ends_with(said([
      "culprit: 1 run timed out",
      "culprit: 1 name in 1 run: 0 passed, 1 failed, 0 unresolved",
    ]))
  })
}

// The signal comes while the first run is being stopped, and a second before the other's limit.
test "a signal leaves a run unresolved only if it comes before the limit" {
  with_checker(() => {
    Exec.register("check", Script { steps: [:sleep(1h)], ignores_signals: true })
    Exec.register("check", Script { steps: [:sleep(2s)] }, ["b"])
    process = start_command("-n 1 -P 2 -t 10 -l out check", piped_input: "a\nb\nc\n")
    expect process.wait_for_exit(11s) is none
    process.signal(:int)
    expect process.wait_for_exit(5s) == 130
    expect process.stderr() == said([
      "culprit: a: timed out",
      "culprit: timed out alone: a",
      "culprit: unresolved (the run didn't finish): c",
      "culprit: 1 run timed out",
      "culprit: 3 names in 3 runs: 1 passed, 1 failed, 1 unresolved",
    ])
    expect saved_lists() == "b\n|a\n|c\n|"
  })
}

// With a budget of 2, none is left for the run that's skipped, but more wouldn't help.
test "a batch that timed out isn't narrowed or run again if both halves pass" {
  with_checker(() => {
    hang(["2", "3"])
    expect run_command("-r -b {each(2, 9)} -P 1 -t 1 check", input: numbers_to(4))
      == CommandResult {
        exit_code: 1,
        stdout: "fine\nfine\n",
        stderr: said([
          "culprit: timed out, but both halves passed: 4 names from 1 to 4",
          "culprit: passed, but not tried together: 4 names from 1 to 4",
          "culprit: 1 run timed out",
          "culprit: 4 names in 3 runs: 4 passed, 0 failed, 0 unresolved",
        ]),
      }
  })
}

// With a budget of 4, the run that times out is the last one allowed.
test "a narrowing stops at a timeout, with no advice" {
  with_checker(() => {
    hang(["2", "3", "4"])
    reject(["1", "2", "3", "4"])
    expect run_command("-r -b {each(4, 9)} -P 1 -t 1 check", input: numbers_to(4))
      == CommandResult {
        exit_code: 1,
        stdout: "fine\nfine\n",
        stderr: said([
          "culprit: 1 2 3 4: exit code 3",
          "no good",
          "culprit: failed, but both halves passed: 4 names from 1 to 4",
          "culprit:   unresolved (not narrowed down): 1 2 3 4",
          "culprit:   of those, these fail together: 1 2 3 4",
          "culprit: 1 run timed out",
          "culprit: 4 names in 5 runs: 0 passed, 0 failed, 4 unresolved",
        ]),
      }
  })
}

test "other narrowings go on after one times out, and may still run out of budget" {
  with_checker(() => {
    reject_then_stall(["1", "2"])
    reject(["3", "4"])
    expect run_command("-r -n 2 -P {each(1, 4)} -t 1 -l out check", input: numbers_to(4)).stderr
      .ends_with(said([
        "culprit:   unresolved (not narrowed down): 1 2",
        "culprit: failed, but both halves passed: 2 names from 3 to 4",
        "culprit:   unresolved (fail together): 3 4",
        "culprit: 1 run timed out",
        "culprit: 4 names in 8 runs: 0 passed, 0 failed, 4 unresolved",
      ]))
    expect read_file("out/combinations") == "3\n4\n\n"

    reject_then_stall(["1", "2"])
    expect run_command("-r -b 5 -n 2 -t 1 check", input: numbers_to(4)).stderr
      .contains("raise --budget to go further\nculprit: 1 run timed out\n")
  })
}

test "passed names that time out together stay passed, with no advice" {
  with_checker(() => {
    hang(["2", "3", "4"])
    reject(["1"])
    reject(["1", "2", "3", "4"])  // The script that's registered for the most names is played.
    expect run_command("-r -b {each(5, 9)} -P 1 -t 1 check", input: numbers_to(4))
      == CommandResult {
        exit_code: 1,
        stdout: "fine\nfine\n",
        stderr: said([
          "culprit: 1: exit code 3",
          "no good",
          "culprit: failed alone: 1",
          "culprit: passed, but not tried together: 3 names from 2 to 4",
          "culprit: 1 run timed out",
          "culprit: 4 names in 6 runs: 3 passed, 1 failed, 0 unresolved",
        ]),
      }
  })
}

// The passed names begin and end as the batch that timed out does, but aren't all of it.
test "a name that hangs doesn't hide a combination" {
  with_checker(() => {
    reject(["1", "4"])
    hang(["2"])
    hang(["1", "2", "4"])
    expect run_command("-r -t 1 -l out check", input: numbers_to(4)).exit_code == 1
    expect saved_lists() == "3\n|2\n|1\n4\n|1\n4\n\n"
  })
}

test "passed names that timed out as a half aren't run together again" {
  with_checker(() => {
    hang(["3", "4"])
    reject(["1", "2", "3", "4"])
    reject(["1"])
    reject(["2"])
    expect run_command("-r -t 1 check", input: numbers_to(4)).stderr.ends_with(said([
      "culprit: timed out, but both halves passed: 2 names from 3 to 4",
      "culprit: passed, but not tried together: 2 names from 3 to 4",
      "culprit: 1 run timed out",
      "culprit: 4 names in 7 runs: 2 passed, 2 failed, 0 unresolved",
    ]))
  })
}

// The second name times out first, since the first ignores SIGTERM. The last two time out together.
test "the names that timed out alone are saved in the input's form and order" {
  with_checker(() => {
    Exec.register("check", Script { steps: [:sleep(1h)], ignores_signals: true }, ["a\na"])
    Exec.register("check", Script { steps: [:sleep(1h)] }, ["a\na", "b b"])
    hang(["b b"])
    hang(["c"])
    Exec.register("check", Script { steps: [:sleep(1h)], ignores_signals: true }, ["c", "d"])
    _ = run_command("-0r -b 2 -n 2 -P 4 -t 1 -l out check", input: "a\na\0b b\0c\0d\0")
    expect saved_lists() == "|a\na\0b b\0|c\0d\0|" and read_file("out/timeouts") == "a\na\0b b\0"

    expect run_command("-l out check", input: "e\n").exit_code == 0
    expect read_file("out/timeouts") == ""
  })
}

test "whatever fails, an earlier session's timeouts aren't left beside a new passed list" {
  with_checker(() => {
    hang(["b"])
    _ = run_command("-n 1 -t 1 -l out check", input: "b\nc\n")
    simulate(() => { _ = run_command("-l out check", input: "a\n") })
    if read_file("out/passed") is some(passed) {
      expect read_file("out/timeouts") == if passed == "c\n" { "b\n" } else { "" }
    }
  })
}

test "--before-each puts its word before each name, after the command's own arguments" {
  with_checker(() => {
    expect run_command("--before-each=-f check -q", input: "a\nb c\n") == CommandResult {
      stdout: "fine\n",
      stderr: "culprit: 2 names in 1 run: 2 passed, 0 failed, 0 unresolved\n",
    }

    expect Exec.calls.last() == ["check", "-q", "-f", "a", "-f", "b c"]
  })
}

test "the word doesn't count toward --max-names" {
  with_checker(() => {
    expect run_command("-n 3 -P 1 --before-each=--input check", input: numbers_to(4)).stderr
      == "culprit: 4 names in 2 runs: 4 passed, 0 failed, 0 unresolved\n"
    expect Exec.calls.last_items(2).map(words => words.join(" "))
      == ["check --input 1 --input 2 --input 3", "check --input 4"]
  })
}

test "the word doesn't count toward --timeout-per-name" {
  with_checker(() => {
    Exec.register("check", Script { steps: [:sleep(3500ms), :stdout("ok\n")] })
    result = run_command("-t 0.25 --timeout-per-name 2 --before-each=-f check", input: "1\n")
    expect result.exit_code == 1 and result.stdout == ""
    expect result.stderr.contains("timed out alone: 1\n")
  })
}

test "a name that equals the word is an ordinary name" {
  with_checker(() => {
    expect run_command("-l out --before-each a check", input: "a\nb\n").exit_code == 0
    expect Exec.calls.last() == ["check", "a", "a", "a", "b"] and saved_lists() == "a\nb\n|||"

    refused = run_command("--before-each=-f check", input: "-f\n")
    expect refused.exit_code == 2 and refused.stderr.contains("--allow-dashes")
  })
}

test "a word that's empty, or has a dash and isn't joined to the option, runs nothing" {
  with_checker(() => {
    result = run_command("--before-each{each("=", " -f")} check", input: "a\n")
    expect result.exit_code == 2 and result.stderr.contains("--before-each")
    expect not Exec.calls.any(words => words[0] == "check")
  })
}

// How `check` treats a name. It fails for a bad one, and for a `left` together with a `right`.
type Nature = good | slow | bad | left | right

// A run hangs if it has a `hung` name, or has two `heavy` ones and no reason to fail.
type Pace = usual | heavy | hung

fn saved(list: Str) -> List<Text> {
  (read_file("out/{list}") else panic("{list} wasn't saved")).lines().map(line => copy line)
}

type Natures = List<Nature> where it.size <= 16
type Paces = List<Pace> where it.size <= 16
type Small = Int where 1 <= it <= 8

fn hangs(batch: [Text]) -> Bool {
  batch.any(name => name.ends_with("hung"))
    or (batch.count(name => name.ends_with("heavy")) >= 2 and not has_fault(batch))
}

fn is_rejected(batch: [Text]) -> Bool { has_fault(batch) and not hangs(batch) }

fn is_accepted(batch: [Text]) -> Bool { not has_fault(batch) and not hangs(batch) }

fn has_fault(batch: [Text]) -> Bool {
  batch.any(name => name.starts_with("bad"))
    or (batch.any(name => name.starts_with("left"))
      and batch.any(name => name.starts_with("right")))
}

// What `check` writes for these names, which tells the run from any other.
fn output_for(batch: [Text]) -> Text { "<{batch.map(name => "{name};").join("")}>\n" }

// The names among a run's arguments, which have to be the word and a name by turns.
fn names_among(arguments: [Text], word: Text?) -> List<Text> {
  if word is none { return copy arguments }
  arguments.chunks(2).map(pair => {
    if pair.size != 2 or pair[0] != word { panic("the word and the names don't come by turns") }
    pair[1]
  })
}

// Plays `check`. It writes a name at a time, so that runs which overlap could be mixed up.
fn check_by_nature(word: Text?) -> u8 {
  batch = names_among(Env.args().map(argument => copy argument.text()), word)
  for piece in ["<"] + batch.map(name => "{name};") + [">\n"] {
    io.write_stdout(piece) catch _ { return 2 }
    _ = unix.Stderr.write(piece.upper_ascii())
    _ = tasks.sleep(if piece.starts_with("slow") { 1s } else { 1ms })
  }

  if hangs(batch) { _ = tasks.sleep(1h) }
  if is_rejected(batch) { 1 } else { 0 }
}

// Narrowing begins at the first run that has a name which has already passed.
fn count_before_narrowing(runs: [List<Text>]) -> Size {
  var passed = Set<Text>()
  for at, run in runs {
    if run.any(name => passed.has(name)) { return at }
    if is_accepted(run) { passed.extend(run) }
  }

  runs.size
}

fn has_passing_halves(run: [Text], successes: [List<Text>]) -> Bool {
  middle = run.size / 2
  successes.has(copy run[..middle]) and successes.has(copy run[middle..])
}

fn has_passed_together(wanted: [Text], runs: [List<Text>]) -> Bool {
  runs.any(run => is_accepted(run) and wanted.all(name => run.has(name)))
}

// Whether the run has only names of the batch, in the batch's order.
fn is_part_of(run: [Text], batch: [Text]) -> Bool { run == batch.filter(name => run.has(name)) }

// How the report describes two or more names.
fn span_of(batch: [Text]) -> Text {
  "{batch.size} names from '{batch[0]}' to '{batch[batch.size - 1]}'"
}

// What's shown for a failure that was isolated: the names, and all that their own run wrote.
fn failure_of(batch: [Text]) -> Text {
  output = output_for(batch)
  ending = if hangs(batch) { "timed out" } else { "exit code 1" }
  "culprit: '{batch.join("' '")}': {ending}\n{output}{output.upper_ascii()}"
}

fn suffix(paces: [Pace], index: Size) -> Text {
  if paces.get(index) is some(pace) { " {pace}" } else { "" }
}

// The rules in NOTES.md, judged by the runs that the fake command saw.
fn expect_rules(
  natures: [Nature],
  budget: u8?,
  jobs: Small,
  max_names: Small,
  paces: [Pace] = [],
  word: Text? = none,
) {
  scenarios.run(main, autostart: false, other_programs: _ => check_by_nature(word), () => {
    given = List.filled_by(natures.size, index => "{natures[index]} {index}{suffix(paces, index)}")
    limit = if paces.is_empty() { "" } else { "-t 20" }
    before_each = if word is some(text) { "--before-each={text}" } else { "" }
    repeats = if budget is some(runs) { "-r -b {runs}" } else { "" }
    result = run_command(
      "{repeats} {limit} {before_each} -P {jobs} -n {max_names} -l out check",
      input: given.join("\n"),
    )
    runs =
      Exec.calls.filter(words => words[0] == "check").map(words => names_among(words[1..], word))
    (passed, failed, unresolved) = (saved("passed"), saved("failed"), saved("unresolved"))

    expect (passed + failed + unresolved).sorted() == given.sorted()
    expect failed == given.filter(name => not is_accepted([name]) and runs.has([name]))
    expect passed.all(name => runs.any(run => run.has(name) and is_accepted(run)))
    expect result.exit_code == if runs.all(run => is_accepted(run)) { 0 } else { 1 }

    expect runs.all(run => 1 <= run.size <= max_names)
    retries = runs.size - given.size.ceil_div(max_names)
    expect 0 <= retries <= (budget else 0)
    if budget is none { expect runs.join([]) == given }

    // Each of the splitting's successes is printed whole and once, and nothing else is.
    split_runs = runs[..count_before_narrowing(runs)]
    successes = split_runs.filter(run => is_accepted(run))
    expect result.stdout.lines().map(line => "{line}\n").sorted()
      == successes.map(run => output_for(run)).sorted()
    expect successes.all(run => result.stderr.count(output_for(run).upper_ascii()) == 1)
    expect given.all(name => result.stdout.count("{name};") <= 1)
    expect saved("unprinted").is_empty()

    // A batch's passed names were all in one successful run, or the report says that they weren't.
    var untried = 0
    for batch in given.chunks(max_names) {
      together = batch.filter(name => passed.has(name))
      if together.size < 2 or has_passed_together(together, runs) { continue }
      expect result.stderr.contains("passed, but not tried together: {span_of(together)}\n")
      expect (runs.has(together) and hangs(together))
        or (retries == (budget else 0) and result.stderr.contains("the budget ran out"))
      untried += 1
    }

    expect result.stderr.count("not tried together") == untried

    // Exactly the batches whose halves both passed are reported, and their cause is never cleared.
    joint = split_runs.filter(run => is_rejected(run) and has_passing_halves(run, successes))
    expect result.stderr.count("failed, but both halves passed") == joint.size
    for batch in joint {
      expect result.stderr.contains("failed, but both halves passed: {span_of(batch)}\n")
      expect not is_rejected(batch.filter(name => passed.has(name)))
    }

    // Once those are narrowed, a batch's passed names get one run together if they need it. Any
    // other run narrows one of those that failed.
    var rechecks = List<List<Text>>()
    for at in split_runs.size..runs.size {
      trial = runs[at]
      if rechecks.is_empty() and joint.any(batch => is_part_of(trial, batch)) { continue }
      if rechecks.any(recheck => is_rejected(recheck) and is_part_of(trial, recheck)) { continue }
      batch = given.chunks(max_names).first_where(one => is_part_of(trial, one))
        else panic("a run has names of different batches")

      expect not rechecks.any(recheck => is_part_of(recheck, batch))
      expect trial.all(name => has_passed_together([name], split_runs))
      expect not has_passed_together(trial, runs[..at])
      expect not (hangs(trial) and runs[..at].has(trial))
      expect batch.all(name => trial.has(name) or not passed.has(name))
      expect is_rejected(trial) or trial.all(name => passed.has(name))
      rechecks.push(trial)
    }

    hidden = rechecks.filter(recheck => is_rejected(recheck))
    expect result.stderr.count("each had passed before") == hidden.size
    for recheck in hidden {
      expect result.stderr.contains("each had passed before: {span_of(recheck)}\n")
    }

    // Timeouts are counted, and one that isn't split is the last run of its names.
    timeouts = runs.count(run => hangs(run))
    count_line = "culprit: {timeouts.with_noun("run", "runs")} timed out"
    expect (result.stderr.lines().reversed().get(1) == count_line) == (timeouts > 0)
    expect saved("timeouts") == failed.filter(name => hangs([name]))
    for at in split_runs.size..runs.size {
      if hangs(runs[at]) {
        expect not runs[at + 1..].join([]).any(name => runs[at].has(name))
      }
    }

    slow = split_runs.filter(run => hangs(run) and has_passing_halves(run, successes))
    expect result.stderr.count("timed out, but") == slow.size
    for batch in slow {
      expect result.stderr.contains("timed out, but both halves passed: {span_of(batch)}\n")
    }

    // Only the output of a timeout that wasn't split is shown, and its names haven't passed.
    unsplit = split_runs.filter(run => hangs(run) and not split_runs.has(copy run[..run.size / 2]))
    expect result.stderr.count(": timed out\n") == unsplit.size
    for batch in unsplit.filter(run => run.size > 1) {
      expect batch.all(name => unresolved.has(name))
      expect result.stderr.contains("{span_of(batch)}: timed out\n{output_for(batch)}")
      expect result.stderr.contains("(timed out as a batch that wasn't split): {span_of(batch)}\n")
    }

    // The report has each bad name and each combination that was saved, with its own run's output.
    expect result.stderr.count(" alone: ") == failed.size
    for name in failed {
      ending = if hangs([name]) { "timed out" } else { "failed" }
      expect result.stderr.contains("{ending} alone: '{name}'\n")
      expect result.stderr.contains(failure_of([name]))
    }

    combinations = saved("combinations").split_where(name => name == "").filter(one => one.size > 0)
    expect result.stderr.count("(fail together)") == combinations.size
    for combination in combinations {
      expect is_rejected(combination) and combination.all(name => unresolved.has(name))
      expect result.stderr.contains("(fail together): '{combination.join("' '")}'\n")
      expect result.stderr.contains(failure_of(combination))
    }

    // With budget to spare, every bad name is found, and only combinations are unresolved, apart
    // from the names of a narrowing that timed out.
    if retries + 2 <= (budget else 0) {
      late_timeouts = runs[split_runs.size..].filter(run => hangs(run))
      stalled = (joint + hidden).filter(one => late_timeouts.any(run => is_part_of(run, one)))
      combined = combinations.join([])
      expect failed == given.filter(name => not is_accepted([name]))
      expect unresolved == given.filter(name => (combined + stalled.join([])).has(name))
      expect Set.of(combined).size == combined.size
      expect combined.all(name => name.starts_with("left") or name.starts_with("right"))
      expect not result.stderr.contains("budget")
    }
  })
}

test "the rules hold for any names, budget and number of jobs" (
  natures: Natures,
  budget: u8?,
  jobs: Small,
  max_names: Small,
) {
  expect_rules(natures, budget, jobs, max_names)
}

// Generated names seldom make two joint failures, or a budget that ends partway through one.
test "the rules hold wherever the budget ends, with several joint failures under way" {
  natures: List<Nature> = [
    :left,
    :slow,
    :good,
    :right,
    :good,
    :right,
    :left,
    :good,
    :bad,
    :slow,
    :bad,
  ]
  expect_rules(natures, u8(each(0..=24)), jobs: each(1, 3), max_names: 4)
}

// In the first batch a bad name hides a pair, in the second one pair hides another, and in the last
// a bad name hides nothing.
test "the rules hold wherever the budget ends, with combinations that are hidden" {
  first: List<Nature> = [:bad, :left, :slow, :good, :good, :right]
  second: List<Nature> = [:left, :left, :right, :good, :right, :good]
  last: List<Nature> = [:good, :bad, :good]
  expect_rules(first + second + last, u8(each(0..=36)), jobs: each(1, 3), max_names: 6)
}

test "the rules hold whichever names hang, alone or together" (
  natures: Natures,
  paces: Paces,
  budget: u8?,
  jobs: Small,
  max_names: Small,
) {
  expect_rules(natures, budget, jobs, max_names, paces)
}

test "the rules hold with a word before each name" (
  natures: Natures,
  paces: Paces,
  budget: u8?,
  jobs: Small,
  max_names: Small,
) {
  expect_rules(natures, budget, jobs, max_names, paces, word: "-f")
}

test "the word is in the runs that split, narrow and try the passed names together" {
  natures: List<Nature> = [:bad, :left, :good, :right, :left, :good, :good, :right]
  expect_rules(natures, 50, jobs: each(1, 3), max_names: 4, word: "-f")
}

// In the first batch a narrowing times out, in the second a hung name hides a pair, in the third
// the passed names time out together, and the last is slow only as a whole.
test "the rules hold wherever the budget ends, with timeouts at every stage" {
  first: List<(Nature, Pace)> = [
    (:left, :usual),
    (:good, :heavy),
    (:good, :heavy),
    (:right, :usual),
  ]
  second: List<(Nature, Pace)> = [
    (:left, :usual),
    (:good, :hung),
    (:slow, :usual),
    (:right, :usual),
  ]
  third: List<(Nature, Pace)> = [(:bad, :usual), (:good, :heavy), (:good, :usual), (:good, :heavy)]
  last: List<(Nature, Pace)> = [(:good, :heavy), (:good, :heavy)]
  all = first + second + third + last
  expect_rules(all.map(one => one.0), u8(each(0..=22)), each(1, 3), 4, all.map(one => one.1))
}
