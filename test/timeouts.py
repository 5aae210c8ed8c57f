#!/usr/bin/env python3
"""Gives the built program, $PROGRAM, runs that hang, with real processes, readers and clocks."""
import itertools
import os
import signal
import socket
import subprocess
import tempfile
import time
import tty
from concurrent.futures import ThreadPoolExecutor
from pathlib import Path


class Culprit:
    """Runs `script` with bash on the names, in a folder of its own. Only `end` reads its output."""

    def __init__(self, options, script, names, stdout=subprocess.PIPE, stderr=subprocess.PIPE):
        self.script = script
        self.folder = Path(tempfile.mkdtemp(dir="."))
        (self.folder / "names").write_text("".join(f"{name}\n" for name in names))
        self.began = time.monotonic()
        self.process = subprocess.Popen(
            [os.environ["PROGRAM"], "-l", ".", *options.split(), "bash", "-c", script, "bash"],
            cwd=self.folder,
            stdin=(self.folder / "names").open(),
            stdout=stdout,
            stderr=stderr,
        )

    def has(self, file):
        return (self.folder / file).exists()

    def wait_for(self, file):
        deadline = time.monotonic() + 20
        while not self.has(file):
            assert time.monotonic() < deadline, f"no {file} from: {self.script}"
            time.sleep(0.01)

    def words(self, file):
        return (self.folder / file).read_text().split()

    def end(self):
        """Returns the exit code, the output and the lists passed, timeouts and unresolved."""
        output, self.report = self.process.communicate(timeout=30)
        lists = [self.words(name) for name in ["passed", "timeouts", "unresolved"]]
        return self.process.returncode, output, *lists


def is_alive(pid):
    try:
        return "zombie" not in Path(f"/proc/{pid}/status").read_text()
    except OSError:
        return False


def a_named_pipe_is_found_among_2000_files():
    folder = Path(tempfile.mkdtemp(dir=".")).resolve()
    names = [folder / str(number) for number in range(2000)]
    for name in names:
        os.mkfifo(name) if name == names[777] else name.touch()
    culprit = Culprit("-r -t 1", 'exec sha256sum "$@"', names)
    code, output, _, timeouts, unresolved = culprit.end()
    assert (code, timeouts, unresolved) == (1, [str(names[777])], []), culprit.report
    assert len(output.splitlines()) == 1999


def no_way_of_ending_late_is_a_success():
    script = """
        echo ok $1
        case $1 in
            polite) trap "exit 0" TERM; sleep 30 & wait ;;
            deaf) trap "" TERM; sleep 30 ;;
            leaves) sleep 30 & ;;
        esac
    """
    culprit = Culprit("-n 1 -P 4 -t 1", script, ["polite", "deaf", "leaves", "fine"])
    assert culprit.end() == (1, b"ok fine\n", ["fine"], ["polite", "deaf", "leaves"], [])
    assert culprit.report.endswith(
        b"culprit: 3 runs timed out\nculprit: 4 names in 4 runs: 1 passed, 3 failed, 0 unresolved\n"
    )


def the_group_gets_sigterm_and_then_sigkill(worker, is_deaf):
    """Whichever process does the work. Another in the group is deaf, and holds neither stream."""
    reaction = "sleep 0.3; echo cleaned up" + ("" if is_deaf else "; exit 0")
    script = f"""
        (trap '' TERM; exec sleep 30) &> /dev/null & echo $! > pids
        work() {{
            trap '{reaction}' TERM; echo $BASHPID >> pids
            sleep 30 & wait; sleep 30 & wait
        }}
        touch started; {worker}
    """
    culprit = Culprit("-t 1", script, ["a"])
    culprit.wait_for("started")
    started = time.monotonic()
    assert culprit.end() == (1, b"", [], ["a"], []), script
    assert b"culprit: a: timed out\ncleaned up\n" in culprit.report, (script, culprit.report)
    assert time.monotonic() - culprit.began > (3 if is_deaf else 1), script
    assert time.monotonic() - started < 1 + 3, script
    time.sleep(0.3)
    assert not any(map(is_alive, culprit.words("pids"))), script


def leaving_the_group_does_not_keep_a_run_going(holder, command):
    culprit = Culprit("-t 1", f"setsid {holder} & echo $! > pid; {command}", ["a"])
    culprit.wait_for("pid")
    started = time.monotonic()
    ending = culprit.end()
    seconds = time.monotonic() - started
    for pid in filter(is_alive, culprit.words("pid")):
        os.kill(int(pid), signal.SIGKILL)
    assert ending == (1, b"", [], ["a"], []) and seconds < 1 + 3, (culprit.script, seconds)


def a_socket():
    return [end.detach() for end in socket.socketpair()]


def a_terminal():
    reader, writer = os.openpty()
    tty.setraw(writer)
    return reader, writer


def a_slow_reader_neither_delays_a_stop_nor_causes_one(stream, make_ends):
    """Nobody reads until `stuck` has been stopped, by when the limit of `busy` has passed too."""
    script = f"""
        case $1 in
            loud) seq 300000 >&{1 if stream == "stdout" else 2} ;;
            busy) sleep 0.5; seq 300000 ;;
            stuck) trap 'touch stopped' TERM; sleep 30 & wait ;;
        esac
    """
    reader, writer = make_ends()
    culprit = Culprit("-n 1 -P 3 -t 2", script, ["loud", "busy", "stuck"], **{stream: writer})
    os.close(writer)
    culprit.wait_for("stopped")
    assert time.monotonic() - culprit.began < 2 + 3 and not culprit.has("passed")
    drain = subprocess.Popen("cat", stdin=reader, stdout=subprocess.DEVNULL, stderr=subprocess.STDOUT)
    code, _, *lists = culprit.end()
    drain.wait()
    assert (code, lists) == (1, [["loud", "busy"], ["stuck"], []]), (stream, make_ends, lists)


def a_run_that_is_over_after_ctrl_z_keeps_its_result():
    """All but `stuck` and `leaves` end while the program is suspended, after their limits."""
    script = """
        touch started-$1; until [ -e go ]; do sleep 0.05; done
        case $1 in
            good) echo good ;;
            bad) exit 3 ;;
            errors) sleep 5 > /dev/null & ;;
            full) python3 -c 'import fcntl; fcntl.fcntl(1, 1031, 1 << 20); print("x" * 900_000)' ;;
            leaves) sleep 30 & ;;
            stuck) touch done-$1; sleep 30 ;;
        esac
        touch done-$1
    """
    names = ["good", "bad", "errors", "full", "leaves", "stuck"]
    culprit = Culprit("-n 1 -P 6 -t 2", script, names)
    for name in names:
        culprit.wait_for(f"started-{name}")
    time.sleep(0.2)
    culprit.process.send_signal(signal.SIGSTOP)
    time.sleep(2)
    (culprit.folder / "go").touch()
    for name in set(names) - {"bad"}:
        culprit.wait_for(f"done-{name}")
    time.sleep(0.5)
    culprit.process.send_signal(signal.SIGCONT)
    code, output, *lists = culprit.end()
    assert (code, lists) == (1, [["good", "errors", "full"], ["leaves", "stuck"], []]), lists
    assert sorted(output.split()) == [b"good", b"x" * 900_000]
    assert b"culprit: bad: exit code 3\n" in culprit.report


def a_run_that_has_timed_out_stays_so_at_a_signal(worker):
    work = "trap 'touch warned' TERM; sleep 30 & wait; sleep 30 & wait"
    culprit = Culprit("-t 1", f"work() {{ {work}; }}; {worker}", ["a"])
    culprit.wait_for("warned")
    culprit.process.terminate()
    assert culprit.end() == (-signal.SIGTERM, b"", [], ["a"], []), worker


def a_run_that_has_timed_out_keeps_the_rest_of_its_grace_at_a_signal(worker):
    """The signal comes a second into the grace, so a fresh one would end 3 after the limit."""
    reaction = "echo warned; sleep 1; touch halfway; sleep 0.4; echo cleaned up"
    work = f"trap '{reaction}' TERM; sleep 30 & wait; sleep 30 & wait"
    culprit = Culprit("-t 1", f"work() {{ {work}; }}; {worker}", ["a"])
    culprit.wait_for("halfway")
    signaled = time.monotonic()
    culprit.process.terminate()
    assert culprit.end() == (-signal.SIGTERM, b"", [], ["a"], []), worker
    assert culprit.began + 3 < time.monotonic() < signaled + 2, worker
    assert b"a: timed out\nwarned\ncleaned up\nculprit: " in culprit.report, culprit.report


def each(test, *choices):
    return [(test, *case) for case in itertools.product(*choices)]


cases = [
    *each(a_named_pipe_is_found_among_2000_files),
    *each(no_way_of_ending_late_is_a_success),
    *each(the_group_gets_sigterm_and_then_sigkill, ["work", "(work); :", "work &"], [False, True]),
    *each(
        leaving_the_group_does_not_keep_a_run_going,
        ["sleep 30", "sh -c 'while echo more; do :; done'"],
        ["exit 0", "sleep 30"],
    ),
    *each(
        a_slow_reader_neither_delays_a_stop_nor_causes_one,
        ["stdout", "stderr"],
        [os.pipe, a_socket, a_terminal],
    ),
    *each(a_run_that_is_over_after_ctrl_z_keeps_its_result),
    *each(a_run_that_has_timed_out_stays_so_at_a_signal, ["work", "work &"]),
    *each(a_run_that_has_timed_out_keeps_the_rest_of_its_grace_at_a_signal, ["work", "work &"]),
]
with ThreadPoolExecutor(4) as threads:
    list(threads.map(lambda case: case[0](*case[1:]), cases))
