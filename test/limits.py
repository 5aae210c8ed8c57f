#!/usr/bin/env python3
"""Tries the built program, $PROGRAM, against the real kernel's limits and on a large input."""
import ctypes
import os
import resource
import subprocess

KIB, MIB = 1 << 10, 1 << 20


def culprit(arguments, names, stack=8 * MIB, variables={}):
    hard = resource.getrlimit(resource.RLIMIT_STACK)[1]
    return subprocess.run(
        [os.environ["PROGRAM"], "--null", "--lists", "lists", *arguments],
        input=b"".join(name + b"\0" for name in names),
        capture_output=True,
        env={"PATH": os.environ["PATH"], **variables},
        preexec_fn=lambda: resource.setrlimit(resource.RLIMIT_STACK, (stack, hard)),
    )


def saved(list_name):
    with open(f"lists/{list_name}", "rb") as file:
        return file.read().split(b"\0")[:-1]


def cost(words):
    return sum(len(word) + 1 + 8 for word in words)


def batches_are_full_and_accepted(stack, limit, variables={}, arguments=[], word=None):
    """The command is a script that passes its names on, which takes more room than a binary."""
    with open("count", "w") as script:
        script.write('#!/bin/sh\nexec sh -c \'echo $#\' sh "$@"\n')
    os.chmod("count", 0o755)
    names = [b"\xff%09d" % number for number in range(400_000)]
    options, before_each = ([b"--before-each=" + word], [word]) if word else ([], [])
    result = culprit([*options, "./count", *arguments], names, stack, variables)
    assert result.returncode == 0, result.stderr
    per_name = before_each + names[:1]
    counts = [(int(line) - len(arguments)) / len(per_name) for line in result.stdout.split()]
    assert sum(counts) == len(names)
    room = limit - cost(arguments) - cost(name + b"=" + value for name, value in variables.items())
    assert room - 16 * KIB < max(counts) * cost(per_name) <= room, (stack, max(counts))


def the_longest_argument_passes_and_a_longer_is_unresolved():
    longest, too_long = b"x" * (128 * KIB - 1), b"y" * (128 * KIB)
    result = culprit(["true"], [b"a", too_long, longest])
    assert result.returncode == 1 and b"too long to be an argument" in result.stderr
    assert (saved("passed"), saved("unresolved")) == ([b"a", longest], [too_long])


def a_name_that_does_not_fit_beside_its_word_is_unresolved():
    word, too_long = b"w" * (60 * KIB), b"y" * (60 * KIB)
    result = culprit(["--before-each", word, "true"], [b"a", too_long, b"b"], 512 * KIB)
    assert result.returncode == 1 and b"too long to be an argument" in result.stderr
    assert (saved("passed"), saved("unresolved")) == ([b"a", b"b"], [too_long])


def every_variable_is_counted(variables):
    """Gives the kernel these entries as they are, which Python's own calls would refuse to."""

    def start():
        resource.setrlimit(resource.RLIMIT_STACK, (8 * MIB, 8 * MIB))
        program = os.fsencode(os.environ["PROGRAM"])
        words = [program, b"/bin/sh", b"-c", b"echo $#", b"sh"]
        ctypes.CDLL(None).execve(program, c_list(words), c_list(variables))

    names = b"".join(b"%010d\n" % number for number in range(150_000))
    result = subprocess.run(["false"], input=names, capture_output=True, preexec_fn=start)
    assert result.returncode == 0, (variables[0][:20], result.stderr)
    room = 2 * MIB - cost(variables)
    assert room - 16 * KIB < max(map(int, result.stdout.split())) * (10 + 1 + 8) <= room


def c_list(words):
    return (ctypes.c_char_p * (len(words) + 1))(*words, None)


def culprits_are_found_among_a_million_names(*options):
    names = [b"some folder/file\n%d" % number for number in range(1_000_000)]
    bad, pair = [names[7], names[999_999]], [names[500_000], names[500_400]]
    check = """
        printf '%s\\0' "$@" | tr '\\n\\0' ' \\n' | grep -E ' (7|999999|500000|500400)$' |
            awk '/ 500/ { pair++; next } { bad++ } END { exit bad || pair == 2 }'
    """
    result = culprit([*options, "--repeatable", "sh", "-c", check, "sh"], names)
    assert result.returncode == 1, result.stderr
    assert (saved("failed"), saved("unresolved")) == (bad, pair), result.stderr
    assert saved("combinations") == pair + [b""]
    assert saved("passed") == [name for name in names if name not in bad + pair]


batches_are_full_and_accepted(100 * KIB, 50 * KIB)
batches_are_full_and_accepted(128 * KIB, 64 * KIB)
batches_are_full_and_accepted(256 * KIB, 128 * KIB)
batches_are_full_and_accepted(8 * MIB, 2 * MIB, {b"BIG%d" % n: b"x" * 100_000 for n in range(15)})
batches_are_full_and_accepted(8 * MIB, 2 * MIB, {b"LONG_NAME_%d" % n: b"" for n in range(2000)})
batches_are_full_and_accepted(8 * MIB, 2 * MIB, {b"RAW": b"\xff" * 50_000})
batches_are_full_and_accepted(8 * MIB, 2 * MIB, {b"a/b": b"x" * 50_000})
for arguments in [[b"x" * 50_000], [b"\xff" * 50_000], [b""] * 20_000]:
    batches_are_full_and_accepted(8 * MIB, 2 * MIB, arguments=arguments)
for word in [b"-f", b"\xff" * 100]:
    batches_are_full_and_accepted(8 * MIB, 2 * MIB, word=word)
if resource.getrlimit(resource.RLIMIT_STACK)[1] == resource.RLIM_INFINITY:
    batches_are_full_and_accepted(resource.RLIM_INFINITY, 6 * MIB)
any_byte = [bytes([byte]) for byte in range(1, 256)]
every_variable_is_counted([b"a%sb=" % byte + b"x" * 12_000 for byte in any_byte[:128]])
every_variable_is_counted([b"a%sb=" % byte + b"x" * 12_000 for byte in any_byte[128:]])
every_variable_is_counted([b"a/%d=" % number for number in range(5000)])
every_variable_is_counted([b"TWICE=", b"TWICE=" + b"x" * 50_000])
every_variable_is_counted([b"=" + b"no name" * 5000])
every_variable_is_counted([b"no value" * 5000])
the_longest_argument_passes_and_a_longer_is_unresolved()
a_name_that_does_not_fit_beside_its_word_is_unresolved()
culprits_are_found_among_a_million_names()
culprits_are_found_among_a_million_names("--before-each=-f")
