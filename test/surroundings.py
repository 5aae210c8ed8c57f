#!/usr/bin/env python3
"""Checks that a command finds the same surroundings under $PROGRAM as when it's run directly.

Any difference could make it fail, and good names would get the blame."""
import os
import resource
import subprocess

SHOW_SURROUNDINGS = """
    pwd; umask; id; nice; cat /proc/$$/limits
    grep -E '^(Sig(Ign|Blk)|NoNewPrivs|Cpus_allowed):' /proc/self/status
    sort -z /proc/$$/environ
    find /proc/$$/fd/ -type l ! -name '[012]' -printf '%f %l\n'
"""


def change_settings():
    os.umask(0o027)
    os.nice(1)
    for limit, soft in [(resource.RLIMIT_NOFILE, 300), (resource.RLIMIT_STACK, 1 << 20)]:
        resource.setrlimit(limit, (soft, resource.getrlimit(limit)[1]))


def surroundings(wrapper, descriptors):
    return subprocess.run(
        [*wrapper, "sh", "-c", SHOW_SURROUNDINGS],
        input=b"name\n",
        stdout=subprocess.PIPE,
        stderr=subprocess.DEVNULL,
        check=True,
        pass_fds=descriptors,
        env={"PATH": os.environ["PATH"], "EMPTY": "", "A_TOKEN": "a b\nc=d", b"a/\xff": b"\xfe"},
        preexec_fn=change_settings,
    ).stdout


file = os.open("file", os.O_WRONLY | os.O_CREAT)
for descriptors in [[], [file], [*os.pipe(), os.dup2(file, 63), os.dup2(os.open(".", 0), 200)]]:
    direct = surroundings([], descriptors)
    wrapped = surroundings([os.environ["PROGRAM"], "--lists", "lists"], descriptors)
    assert wrapped == direct, set(wrapped.splitlines()) ^ set(direct.splitlines())
