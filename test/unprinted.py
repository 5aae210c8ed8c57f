#!/usr/bin/env python3
"""Keeps the built program, $PROGRAM, from printing, and checks that it says what was lost."""
import itertools
import os
import resource
import select
import subprocess
import tempfile
import time
from concurrent.futures import ThreadPoolExecutor
from pathlib import Path


def into_a_file(size_limit, arguments, names):
    """Returns the exit code, the report and the folder, which has the lists and the file `out`."""
    folder = Path(tempfile.mkdtemp(dir="."))
    result = subprocess.run(
        [os.environ["PROGRAM"], "--lists", folder, *arguments],
        input="".join(f"{name}\n" for name in names),
        text=True,
        stdout=(folder / "out").open("w"),
        stderr=subprocess.PIPE,
        preexec_fn=lambda: resource.setrlimit(resource.RLIMIT_FSIZE, (size_limit, size_limit)),
    )
    return result.returncode, result.stderr, folder


def the_name_whose_output_was_cut_off_is_reported():
    code, report, folder = into_a_file(1024, ["-n", "1", "-P", "1", "printf", "%400s"], "123456")
    assert code == 2 and (folder / "passed").read_text() == "1\n2\n3\n", report
    assert "culprit: passed, but its output was lost: 3\n" in report, report
    assert (folder / "unprinted").read_text() == "3\n"


# A name such as c3 prints three units of its letter, and E4 does so on standard error. x0 is bad,
# and a4 is slow, so that runs end out of order. Each success is logged.
NAMES = ["a4", "b0", "c3", "x0", "d1", "E4", "f0", "g4"]
CHECK = r"""
    print() { head -c $((${1#?} * UNIT)) /dev/zero | tr '\0' ${1%?}; }
    for name; do
        case $name in
            x*) exit 1 ;;
            a*) sleep 0.2; print $name ;;
            E*) print $name >&2 ;;
            *) print $name ;;
        esac
    done
    echo "$@" >> successes
"""

# The size of a unit, and a bash line that runs the program. Three large units are held in memory,
# and four need a temporary file.
SMALL, LARGE = 256, 2_200_000
OBSTACLES = {
    "the file ends after a run": (SMALL, 'ulimit -f 1; exec "$@" > out'),
    "the file ends later": (SMALL, 'ulimit -f 2; exec "$@" > out'),
    "none": (SMALL, 'ulimit -f 3; exec "$@" > out'),
    "the disk is full": (SMALL, 'exec "$@" > /dev/full'),
    "there's no output": (SMALL, 'exec "$@" >&-'),
    "the reader has gone": (LARGE, '"$@" | :'),
    "there's no room to wait": (LARGE, 'TMPDIR=$PWD/missing exec "$@" > out'),
    "the reader stalls": (LARGE, 'exec "$@"'),
}


def run_against(obstacle, options, folder):
    """Returns the bytes that were written to standard output, and the report."""
    unit, line = OBSTACLES[obstacle]
    (folder / "names").write_text("\n".join(NAMES))
    (folder / "out").touch()
    reader, writer = os.pipe()
    process = subprocess.Popen(
        ["bash", "-c", line, "bash", os.environ["PROGRAM"], *options, "sh", "-c", CHECK, "sh"],
        cwd=folder,
        env={**os.environ, "UNIT": str(unit)},
        stdin=(folder / "names").open(),
        stdout=writer,
        stderr=subprocess.PIPE,
    )
    os.close(writer)
    if obstacle == "the reader stalls":
        select.select([reader], [], [], 20)
        time.sleep(1)
        process.terminate()
    report = process.communicate(timeout=30)[1]
    with open(reader, "rb") as pipe:
        return pipe.read() + (folder / "out").read_bytes(), report.decode()


def exactly_the_runs_not_printed_whole_are_named(obstacle, jobs, max_names):
    """Judges by the runs that succeeded and the bytes that arrived, whatever was in the way."""
    folder, unit = Path(tempfile.mkdtemp(dir=".")).resolve(), OBSTACLES[obstacle][0]
    printed, report = run_against(obstacle, ["-r", "-P", jobs, "-n", max_names, "-l", "."], folder)
    passed = (folder / "passed").read_text().split()

    def is_printed(name):
        return name[0] == "E" or printed.count(name[0].encode()) == int(name[1]) * unit

    # A name's output is due from its first success, and not when the passed names are run together.
    lost, due = [], set(passed)
    for run in map(str.split, (folder / "successes").read_text().splitlines()):
        if due.issuperset(run) and not all(map(is_printed, run)):
            lost.append(run)
        due.difference_update(run)

    lost.sort(key=lambda run: NAMES.index(run[0]))
    case = (obstacle, jobs, max_names, lost)
    assert not due and bool(lost) == (obstacle != "none"), case
    assert [line for line in report.splitlines() if "its output was lost" in line] == [
        "culprit: passed, but its output was lost: "
        + (run[0] if len(run) == 1 else f"{len(run)} names from {run[0]} to {run[-1]}")
        for run in lost
    ], case
    assert (folder / "unprinted").read_text().split() == sum(lost, []), case


the_name_whose_output_was_cut_off_is_reported()
with ThreadPoolExecutor(8) as threads:
    cases = itertools.product(OBSTACLES, ["1", "8"], ["1", "2", "8"])
    list(threads.map(lambda case: exactly_the_runs_not_printed_whole_are_named(*case), cases))
