# culprit

Runs a command on piped file names, as xargs does, and finds the names that make it fail. It packs the names into batches within Linux's limit on arguments, and runs several at once. If you declare the command safe to repeat, it halves each failing batch until the bad names, or the names that only fail together, are isolated.

Build it with `stet release -o out/culprit`, and put out/ on your PATH.

    find . -name '*.py' -print0 | culprit -0 --repeatable --lists found python3 -m py_compile

Here's a checker that rejects 13, and rejects 600 together with 900:

    $ check='case " $* " in *" 13 "* | *" 600"*" 900 "*) echo no good; exit 1; esac'
    $ seq 1000 | culprit --repeatable sh -c "$check" sh
    culprit: 13: exit code 1
    no good
    culprit: 600 900: exit code 1
    no good
    culprit: failed alone: 13
    culprit: failed, but both halves passed: 500 names from 501 to 1000
    culprit:   unresolved (fail together): 600 900
    culprit: 1,000 names in 58 runs: 997 passed, 1 failed, 2 unresolved

## Usage

    culprit [OPTIONS] COMMAND [ARGUMENT...]

| Option | Meaning |
|-|-|
| `-0`, `--null` | Names end with NUL, and not with a newline. Use it if a name may have a line break. |
| `-r`, `--repeatable` | COMMAND is safe to repeat, so split the batches that fail. |
| `-b`, `--budget RUNS` | The most runs to spend on repeats, 1000 by default. One bad name among N takes about 2 log₂ N. |
| `-P`, `--jobs N` | The most runs at once, by default one for each CPU. |
| `-n`, `--max-names N` | The most names in a run, by default all that fit. |
| `-t`, `--timeout SECONDS` | Stop a run that isn't over this long after its own start. It's a decimal number above 0, such as `30` or `0.25`. By default there's no limit. |
| `--timeout-per-name SECONDS` | Add this much to `--timeout` for each name in the run. |
| `--before-each WORD` | Put WORD before each name, as an argument of its own. It's passed exactly as given, can't be empty, and isn't counted or listed as a name. Join one that starts with a dash by `=`. |
| `--allow-dashes` | Run names that start with `-`, unchanged. Otherwise one such name stops everything, since COMMAND could take it for an option and check nothing. Putting `./` before it is safer. |
| `-l`, `--lists FOLDER` | Save the files `passed`, `failed`, `unresolved`, `combinations`, `unprinted` and `timeouts` there. They have the input's separator, so they can be piped back in. In `combinations`, an empty name ends each one. |

- A name has **passed** if it was in a run that exited with 0, and **failed** if it failed or timed out alone.
- Any other is **unresolved**, and the report says why. That includes the names of a combination.
- **Standard output** gets the output of each successful run, whole, as the run ends. If one can't be written whole, its names stay passed, the report says whose it was, and they're saved in `unprinted`.
- **Standard error** gets those runs' errors, all that the isolated or unsplit failures and timeouts printed, and the report.
- **The exit code** is 0 if every name passed and no run failed or timed out, and otherwise 1. It's 2 for a wrong option, unreadable input, a refused name, a command that can't be run, or lost output or lists. After Ctrl-C, SIGTERM or SIGHUP, it stops the runs, reports, saves the lists and ends by that signal. A run that isn't over gets SIGTERM and 2 seconds to clean up, even if its command has exited and left a worker holding its standard output.

A bad name or a combination could hide another combination, so what's left of a batch that failed is run together at the end, and narrowed if it fails. If the budget, a signal or other trouble prevents that, those names stay passed, and the report says `passed, but not tried together`. Names from different batches are never tried together, so a combination that spans batches is missed. [NOTES.md](NOTES.md) has the finer rules.

### A word before each name

Some checkers want an option before every file. This runs `awk -f ./a.awk -f ./b.awk …`:

    find . -name '*.awk' | culprit -r --before-each=-f awk

### Names that hang

A run that isn't over at its limit has timed out, whatever its exit code. Its process group gets SIGTERM, and SIGKILL within 2 seconds. The batch is split as a failed one is, from the same budget, and the report counts the runs that timed out. A name that times out alone is saved in `timeouts` as well as `failed`, so that you can try it again with a longer limit:

    find . ! -type d | culprit -r -t 5 --lists found sha256sum
    culprit -r -t 60 sha256sum < found/timeouts

**Names that only hang together aren't isolated,** since many names may be slow just because they're many. If a batch timed out and both halves pass, it's reported and its names stay passed. A narrowing stops at a run that times out, and leaves its names unresolved. If a batch's passed names time out together, or already have, they're `passed, but not tried together`.

## What's proved

These hold for any names, outcomes and order of runs. The numbers are those of the rules in NOTES.md. *Splitting* is halving a batch that failed or timed out, and *narrowing* is the search for names that only fail together.

The proofs say what may be run, and what's concluded from the program's record of its runs. The steps on either side are only tested: reading the command line and the input, matching each ending and output with its run, and carrying the results to the saved lists and the report. So is that the search gets anywhere.

1. **One list.** Each name that fits is packed in exactly one batch, and splitting drops or doubles none. Each name is in exactly one list.
2. **Verdicts.** A name is failed exactly if it failed or timed out alone, and passed only if it was in a run that exited with 0. A command that didn't start is never a failure. A name in a combination isn't passed. The other names that were narrowed with it are passed only once they've passed together, or if just one is left.
3. **Halves that both pass.** Exactly the batches that failed with two passing halves are picked out as such for narrowing, each with all of its names. A combination is the two or more names of a run that failed.
4. **Repeats.** Beyond one run for each packed batch, the command is started no more often than the budget allows, which is 1000 by default. Without `--repeatable` it's 0, and no name is run twice. A narrowing's run has only names of its own batch, each once.
5. **Size.** Every command that's started, with its own arguments, each WORD of `--before-each` and the variables, is at least 10 KB under Linux's limit, as worked out from what was read of the stack's limit and the environment.
6. **Bytes.** The names are exactly the input's nonempty parts, each once and in order. They're unchanged, byte for byte, in a run's arguments, the three lists and `timeouts`. A list reads back as the same names, in the same order.
7. **Output.** Apart from `--help`, standard output is written only after a batch, or a piece split from one, has succeeded, and no name is in two of those successes. No run can write to it directly. That what's written is that run's output, whole and once, is only tested.
8. **Dashes.** Without `--allow-dashes`, no run is given a name that starts with a dash.
9. **Passed together.** The check for names that weren't tried together finds every packed batch with two or more passed names and no successful run with all of them, and gives exactly those names. That they're then run together, or else reported, is only tested.
10. **Lost output.** If a write to standard output fails, the run that was being printed is noted as unprinted.
11. **The limit.** Each run has a timer, which doesn't time it out before its limit. That the timer is given the right time and limit, and that the run is then stopped within 3 seconds, are only tested.
12. **Timeouts.** A timer that has begun to stop a run at its limit calls it a timeout, however the command exits. A timeout passes no name, isn't printed on standard output and is no evidence of a combination. Exactly the names that timed out alone are found, and exactly the batches that timed out with two passing halves. That a run ends as its timer says is only tested.
13. **The word.** With `--before-each`, a run's arguments are the command's own, and then WORD and a name by turns, with nothing else. Without it, they're the command's own and then the names.
14. **Grace.** A timer that's told of a signal leaves a run that has timed out as it was, and calls any other interrupted. If that run's command has exited and left its output open, the timer sends the group SIGTERM, and waits 2 seconds before it asks for a stop. That every timer is told, that nothing kills the run sooner, and the grace of a command that's still running, are only tested.

It's also proved that runs are started, the lists saved and the totals reported only inside the code that catches signals. That it catches Ctrl-C, SIGTERM and SIGHUP, and what's done about them beyond 14, are only tested.

## What's only tested

Generated inputs run the whole program against a fake checker, whose runs overlap, and the scripts in test/ run the built program.

- That the search runs every batch, and that narrowing ends with a combination that has no name to spare. That takes a checker for which adding a name never turns a failure into a success.
- That the passed names of a batch are run together only when they need it, and that the report names those that weren't.
- That a run which was stopped is recorded as neither a success nor a failure, even if its command exited with 0, and that nothing in its group is left alive.
- Reading a limit and working out each run's. That a run which isn't over is stopped in time and ends as its timer says, whatever it leaves behind and however slowly the output is read, and that one found to be over after a suspension keeps its result.
- That the passed names aren't run together if they've timed out together, and that a timeout brings no advice unless its batch couldn't be split.
- That each ending and each piece of output is matched with its own run, and that each success is printed whole and once.
- That a run is noted too if its output was lost before it could be written, and that just the runs which were noted reach the report and `unprinted`.
- The last steps, which hand the record and the held names to the verdicts, and those to the lists. So too the report, including that it names every batch whose halves both passed, the `combinations` file, and the exit code.
- That WORD doesn't count toward `--timeout-per-name` or the totals, and isn't in the report or the lists.
- That one name with a dash in front keeps all the others from running, and leaves the lists as they were.
- Reading the input, the variables and the stack's limit, and that the limit matches the real kernel's and the batches come close to it.
- That a command gets the same descriptors, variables and limits as if it were run directly, with the exceptions in NOTES.md.
- `--jobs`, that `--max-names` reaches the packing, signals, even while nobody reads the output, and saving the lists through crashes and beside another session.
- A million names, through the built program. All names are held in memory: ten million short ones take about 1 GB, and 8 seconds with `true`.

## What's checked as it runs

The program panics if a run ends that wasn't running, if a batch or a narrowing has two runs at once, or if a position is outside the names. That it never does is only tested.
