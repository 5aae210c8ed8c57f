#!/usr/bin/env python3
"""Keeps the built program, $PROGRAM, from printing, and checks that it says whose output was lost."""
import os
import resource
import subprocess
import tempfile
from pathlib import Path


def into_a_file(size_limit, arguments, names):
    """Returns the exit code, the report and the folder, which has the lists and the file `out`."""
    folder = Path(tempfile.mkdtemp(dir="."))
    result = subprocess.run(
        [os.environ["PROGRAM"], "--lists", folder, *arguments],
        input="".join(f"{name}\n" for name in names),
        text=True,
        stdout=(folder / "out").open("w"),
        stderr=subprocess.PIPE,
        preexec_fn=lambda: resource.setrlimit(resource.RLIMIT_FSIZE, (size_limit, size_limit)),
    )
    return result.returncode, result.stderr, folder


def the_name_whose_output_was_cut_off_is_reported():
    code, report, folder = into_a_file(1024, ["-n", "1", "-P", "1", "printf", "%400s"], "123456")
    assert code == 2 and (folder / "passed").read_text() == "1\n2\n3\n", report
    assert "culprit: passed, but its output was lost: 3\n" in report, report
    assert (folder / "unprinted").read_text() == "3\n"


the_name_whose_output_was_cut_off_is_reported()
