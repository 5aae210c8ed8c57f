#!/usr/bin/env python3
"""Sends a signal to the built program, $PROGRAM, at awkward moments."""
import fcntl
import itertools
import os
import signal
import subprocess
import tempfile
import time
from concurrent.futures import ThreadPoolExecutor
from pathlib import Path


class Culprit:
    """Runs `script` with bash on the names, in a folder of its own. Only `end` reads its output."""

    def __init__(self, script, names, options=[], is_one_pipe=False):
        self.script = script
        self.folder = Path(tempfile.mkdtemp(dir="."))
        (self.folder / "names").write_text("".join(f"{name}\n" for name in names))
        self.process = subprocess.Popen(
            [os.environ["PROGRAM"], "--lists", "lists", *options, "bash", "-c", script, "bash"],
            cwd=self.folder,
            stdin=(self.folder / "names").open(),
            stdout=subprocess.PIPE,
            stderr=subprocess.STDOUT if is_one_pipe else subprocess.PIPE,
        )

    def wait_for(self, file, seconds=20):
        """Waits for a file to appear, and then a moment for what follows it."""
        deadline = time.monotonic() + seconds
        while not (self.folder / file).exists():
            assert time.monotonic() < deadline, f"no {file} from: {self.script}"
            time.sleep(0.01)
        time.sleep(0.3)

    def stop(self, by=signal.SIGTERM):
        self.signal = by
        self.process.send_signal(by)

    def end(self):
        """Returns the output and the lists passed, failed and unresolved."""
        output, self.report = self.process.communicate(timeout=20)
        assert self.process.returncode == -self.signal, (self.script, self.process.returncode)
        lists = ["passed", "failed", "unresolved"]
        return output, [(self.folder / "lists" / name).read_text().split() for name in lists]


def a_run_whose_background_job_is_stopped_has_not_passed():
    culprit = Culprit("echo half; { touch started; sleep 60; echo rest; } &", ["a"])
    culprit.wait_for("started")
    culprit.stop()
    ending = culprit.end()
    assert ending == (b"", [[], [], ["a"]]), ending


def a_run_that_is_cut_short_says_nothing_of_its_names(worker, reaction, code):
    """Whichever process does the work, and however that and the command itself then exit."""
    work = f"{reaction}; echo half; touch started; sleep 60 & wait; echo rest"
    culprit = Culprit(f"work() {{ {work}; }}; {worker}\nexit {code}", ["a"], ["--repeatable"])
    culprit.wait_for("started")
    culprit.stop()
    ending = culprit.end()
    assert ending == (b"", [[], [], ["a"]]), (culprit.script, ending)


def a_worker_whose_command_has_exited_can_clean_up(by, options):
    work = "trap 'sleep 0.5; touch cleaned; exit' TERM; touch started; sleep 30 & wait"
    culprit = Culprit(f"({work}) &", ["a"], options)
    culprit.wait_for("started")
    culprit.stop(by)
    assert culprit.end() == (b"", [[], [], ["a"]]), (by, options)
    assert (culprit.folder / "cleaned").exists(), (by, options)


def is_alive(pid):
    try:
        return "zombie" not in Path(f"/proc/{pid}/status").read_text()
    except OSError:
        return False


def each_group_gets_one_sigterm_and_then_sigkill(worker, is_deaf):
    """Four runs go side by side. Each has another process that's deaf, and holds neither stream.
    Cleaning up takes more output than a pipe holds."""
    reaction = "seq 100000; echo $name >> cleaned" + ("" if is_deaf else "; exit 0")
    script = f"""
        name=$1
        (trap '' TERM; exec sleep 30) &> /dev/null & echo $! >> pids
        work() {{
            trap '{reaction}' TERM; echo $BASHPID >> pids; touch started-$name
            sleep 30 & wait; sleep 30 & wait
        }}
        {worker}
    """
    culprit = Culprit(script, "abcd", ["-n", "1", "-P", "4"])
    for name in "abcd":
        culprit.wait_for(f"started-{name}")
    began = time.monotonic()
    culprit.stop()
    assert culprit.end() == (b"", [[], [], list("abcd")]), script
    assert (2 if is_deaf else 0) <= time.monotonic() - began < 4, script
    assert sorted((culprit.folder / "cleaned").read_text().split()) == list("abcd"), script
    time.sleep(0.3)
    assert not any(map(is_alive, (culprit.folder / "pids").read_text().split())), script


def a_slow_reader_does_not_cost_a_worker_its_grace():
    script = """
        case $1 in
            loud) until [ -e started ]; do sleep 0.01; done; seq 500000; touch printing ;;
            leaves) (trap 'sleep 0.5; touch cleaned' TERM; touch started; sleep 30 & wait) & ;;
        esac
    """
    culprit = Culprit(script, ["loud", "leaves"], ["-n", "1", "-P", "2"])
    culprit.wait_for("printing")
    culprit.stop()
    culprit.wait_for("cleaned", seconds=3)
    assert culprit.end()[1] == [["loud"], [], ["leaves"]]


def a_signal_waits_for_the_lists_to_be_saved():
    """Another session's lock holds the saving up."""
    culprit = Culprit("touch started; until [ -e locked ]; do sleep 0.01; done; touch done", ["a"])
    culprit.wait_for("started")
    lock = os.open(culprit.folder / "lists", os.O_RDONLY)
    fcntl.flock(lock, fcntl.LOCK_EX)
    (culprit.folder / "locked").touch()
    culprit.wait_for("done")
    culprit.stop()
    time.sleep(0.3)
    os.close(lock)
    assert culprit.end() == (b"", [["a"], [], []])
    assert culprit.report == b"culprit: 1 name in 1 run: 1 passed, 0 failed, 0 unresolved\n"


def a_slow_reader_neither_loses_a_finished_run_nor_keeps_another_going():
    script = """
        case $1 in
            loud) seq 500000; touch printing ;;
            quick) until [ -e printing ]; do sleep 0.01; done; sleep 0.3; echo quick; touch done ;;
            slow) trap 'touch stopped' TERM; sleep 60 & wait ;;
        esac
    """
    culprit = Culprit(script, ["loud", "quick", "slow"], ["-n", "1", "-P", "3"])
    culprit.wait_for("done")
    culprit.stop()
    culprit.wait_for("stopped", seconds=3)
    output, lists = culprit.end()
    assert lists == [["loud", "quick"], [], ["slow"]], lists
    assert output.decode().split() == [*map(str, range(1, 500_001)), "quick"]


def a_reader_of_errors_that_never_reads_does_not_cost_the_lists():
    culprit = Culprit("seq 500000 >&2; touch printing", ["a"])
    culprit.wait_for("printing")
    culprit.stop()
    culprit.wait_for("lists/passed")
    assert culprit.end() == (b"", [["a"], [], []])


def a_signal_is_obeyed_whatever_is_being_printed(printing, is_one_pipe):
    """Nobody reads until the lists are there. Three pairs of names run side by side: one has too
    much to say, one ends while that's waiting, and one is still at work. To get to narrowing, each
    pair first fails quietly, and its halves pass."""
    stage, loud, verdicts = printing
    script = f"""
        if [ {stage} = narrowing ] && {{ [ $# = 1 ] || mkdir "ran $*" 2> /dev/null; }}; then
            exit $(($# - 1))
        fi
        case $1 in
            a) trap 'touch printing' EXIT; {loud} ;;
            c) until [ -e printing ]; do sleep 0.01; done; sleep 0.3; touch done ;;
            e) trap 'touch stopped' TERM; sleep 60 & wait ;;
        esac
    """
    options = ["-n", "2", "-P", "3"] + (["-r"] if stage == "narrowing" else [])
    culprit = Culprit(script, "abcdef", options, is_one_pipe)
    culprit.wait_for("done")
    culprit.stop()
    culprit.wait_for("stopped", seconds=3)
    culprit.wait_for("lists/passed")
    output, lists = culprit.end()
    assert ["".join(names) for names in lists] == verdicts, (script, lists)
    assert b"culprit: output was lost" in (output if is_one_pipe else culprit.report), script


def try_each(test, *choices):
    """Tries every combination of the choices, side by side."""
    with ThreadPoolExecutor(8) as threads:
        list(threads.map(lambda case: test(*case), itertools.product(*choices)))


# If this script was started with these ignored, as by nohup, the program mustn't inherit that.
for inherited in [signal.SIGINT, signal.SIGHUP]:
    signal.signal(inherited, signal.default_int_handler)

a_run_whose_background_job_is_stopped_has_not_passed()
try_each(
    a_run_that_is_cut_short_says_nothing_of_its_names,
    ["work", "(work)", "work &", "work | cat &", "exec > >(work)"],
    [":", "trap 'exit 0' TERM", "trap 'exit 1' TERM", "trap '' TERM"],
    [0, 1],
)
try_each(
    a_worker_whose_command_has_exited_can_clean_up,
    [signal.SIGINT, signal.SIGTERM, signal.SIGHUP],
    [[], ["-t", "20"]],
)
try_each(
    each_group_gets_one_sigterm_and_then_sigkill,
    ["work", "(work); :", "(work) > /dev/null; :", "work &"],
    [False, True],
)
a_slow_reader_does_not_cost_a_worker_its_grace()
a_signal_waits_for_the_lists_to_be_saved()
a_slow_reader_neither_loses_a_finished_run_nor_keeps_another_going()
a_reader_of_errors_that_never_reads_does_not_cost_the_lists()
try_each(
    a_signal_is_obeyed_whatever_is_being_printed,
    [
        ("splitting", "seq 500000", ["abcd", "", "ef"]),
        ("splitting", "seq 500000 >&2", ["abcd", "", "ef"]),
        ("splitting", "seq 500000; exit 1", ["cd", "", "abef"]),
        ("narrowing", "seq 500000 >&2; exit 1", ["cd", "", "abef"]),
    ],
    [False, True],
)
