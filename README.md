# culprit

Runs a command on piped file names, as xargs does, and finds the names that make it fail. It packs the names into batches within Linux's limit on arguments, and runs several at once. If you declare the command safe to repeat, it halves each failing batch until the bad names, or the names that only fail together, are isolated.

Build it with `stet release -o out/culprit`, and put out/ on your PATH.

    find . -name '*.py' -print0 | culprit -0 --repeatable --lists found python3 -m py_compile

Here's a checker that rejects 13, and rejects 600 together with 900:

    $ check='case " $* " in *" 13 "* | *" 600"*" 900 "*) echo no good; exit 1; esac'
    $ seq 1000 | culprit --repeatable sh -c "$check" sh
    culprit: 13: exit code 1
    no good
    culprit: 600 900: exit code 1
    no good
    culprit: failed alone: 13
    culprit: failed, but both halves passed: 500 names from 501 to 1000
    culprit:   unresolved (fail together): 600 900
    culprit: 1,000 names in 57 runs: 997 passed, 1 failed, 2 unresolved

## Usage

    culprit [OPTIONS] COMMAND [ARGUMENT...]

| Option | Meaning |
|-|-|
| `-0`, `--null` | Names end with NUL, and not with a newline. Use it if a name may have a line break. |
| `-r`, `--repeatable` | COMMAND is safe to repeat, so split the batches that fail. |
| `-b`, `--budget RUNS` | The most runs to spend on repeats, 1000 by default. One bad name among N takes about 2 log₂ N. |
| `-P`, `--jobs N` | The most runs at once, by default one for each CPU. |
| `-n`, `--max-names N` | The most names in a run, by default all that fit. |
| `-l`, `--lists FOLDER` | Save the files `passed`, `failed`, `unresolved` and `combinations` there. They have the input's separator, so they can be piped back in. In the last, an empty name ends each combination. |

- A name has **passed** if it was in a run that exited with 0, and **failed** if it failed alone.
- Any other is **unresolved**, and the report says why. That includes the names of a combination.
- **Standard output** gets the output of each successful run, whole, as the run ends. **Standard error** gets those runs' errors, all that the isolated or unsplit failures printed, and the report.
- **The exit code** is 0 if every name passed and no run failed, and otherwise 1. It's 2 for a wrong option, unreadable input, a command that can't be run, or lost output or lists. After Ctrl-C, SIGTERM or SIGHUP, it stops the runs, reports, saves the lists and ends by that signal.

A combination is only noticed where a batch fails and both of its halves pass. It's missed if its names are in different batches, or if one of those halves fails for another reason. So run it again once you've mended what was found. [NOTES.md](NOTES.md) has the finer rules.

## What's proved

These are proved of the code that makes the decisions, for any names, outcomes and order of runs:
- Packing puts each name that fits in exactly one batch, and no batch exceeds the room that it's given. Splitting drops no name, and only makes parts of those batches.
- Given the record of the splitting's runs, each name is in exactly one list. It's failed exactly if it failed alone, and passed only if it was in a run that succeeded. Only exit code 0 is a success, and a command that didn't start is never a failure.
- The batches picked out as failing with two passing halves are exactly those that did. Each combination is two or more names that were recorded as a failed run.
- Splitting stays within the budget, and narrowing pays for each run from the budget that it's given. Without `--repeatable` the budget is 0, and splitting then hands out no name twice. With any budget, no name is in two of its successful runs.

## What's only tested

- The code that joins those parts, starts the commands, records their outcomes and prints their output. Generated inputs run the whole program against a fake checker.
- That the room matches the real kernel's limit, and that narrowing runs only names from its own batch, ends, and finds a combination with no name to spare.
- That names survive byte for byte, the report's words, signals, and saving the lists through crashes and beside another session.
- A million names, through the built program. All names are held in memory: ten million short ones take about 1 GB, and 8 seconds with `true`.
