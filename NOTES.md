# Notes

## Open questions
- Should a second Ctrl-C wait for the runs' 2 seconds too? It has always ended this program at once, killing the runs, and it still does, since it's how I say that I won't wait.

## Rules that must always hold
1. Every name that I give ends up in exactly one list: passed, failed or unresolved.
2. A name is called bad only if it failed or timed out alone, and passed only if it was in a run that succeeded.
3. A failing batch whose halves both pass is reported as such.
4. No name is run twice unless I said that the command is safe to repeat, and the repeats stay within my budget.
5. No run is given more than the system's argument size limit.
6. My names reach the command and the lists byte for byte, with their spaces and line breaks.
7. Standard output has the output of the runs that succeeded, each one whole, and no name's output twice. The exception is output that couldn't be written, or was still unread 5 seconds after a signal, which is reported as lost.
8. Without `--allow-dashes`, no run is given a name that starts with a dash.
9. The passed names of a batch, if there are two or more, were all in one successful run, unless the report says that they weren't tried together.
10. Every passed name has its output printed whole, or is in `unprinted`.
11. No run times out before its limit, or is still going 3 seconds after it, unless this program is suspended.
12. A run that timed out never passes a name, reaches standard output or is reported as a combination.
13. With `--before-each`, every run's arguments are the command's own, and then WORD and a name by turns, with nothing else.
14. At a signal, a run that isn't over gets SIGTERM and its 2 seconds before it's killed.

## Other rules
- Nothing runs until the input has ended. With no names, the command isn't run at all.
- An empty name is skipped, and a name that's given twice counts as one, at its first place. Nothing is trimmed or unquoted, not even a carriage return. Input with a NUL is refused unless `--null` is given.
- If any name starts with a dash, even `-` alone, nothing is run and any saved lists stay as they are, whether or not the command has a `--`. The message gives the first such name.
- Batches are filled in the order of the input, and aren't spread to keep the jobs busy, so they don't depend on the number of CPUs. About 10 KB of the system's limit is left for the program's path and for wrappers. Arguments and variables never take more than half of the limit on the stack, which matters below 256 KiB. Without /proc, a variable whose value can't be read, such as one with a slash in its name, has to fit in those 10 KB.
- Each WORD of `--before-each` counts toward the system's limit, so fewer names fit in a batch. A name that starts with a dash still needs `--allow-dashes`, even if it equals WORD.
- A name too long to be an argument, or to fit in a run beside its WORD, is unresolved, and is never run.
- A run fails if it exits with any code but 0, or is killed by a signal. One that can't start, asks for the terminal or is interrupted leaves its names unresolved. So does a failure that's still waiting its turn to be shown when a signal comes.
- The budget counts only repeats. Each batch's first run is free, so a small budget never keeps a name from being tried.
- `--budget` without `--repeatable` is an error. A split takes two runs from the budget, or doesn't happen. If the budget is short, which names get isolated may depend on which runs end first.
- A batch whose halves both pass is narrowed: what's left of the budget goes to finding the few names in it that fail together. Those are unresolved, although the output of the halves that they passed in has been printed.
- Narrowing starts when all splitting is over, by running the whole batch again. If that passes, the names are passed, but the batch is still reported and the exit code is 1.
- The other names of a batch with a combination are passed only once they've passed together, or if just one is left. Narrowing prints no successful run's output, since that was printed for the halves.
- Once splitting and narrowing are over, the passed names of each packed batch are run together in the input's order, if there are two or more and no successful run has had them all. That's one repeat, and its output isn't printed. Every batch gets this run before any is narrowed further.
- If that run fails, the report says that `each had passed before`, and the names are narrowed, reported and saved as those of a batch whose halves both passed are, beginning with running them again. They come after any other combinations of the same batch.
- If the budget, a signal or other trouble keeps that run from starting or finishing, the names stay passed, and the report says that they were `not tried together`. The advice to raise the budget follows only if none was left to start it.
- After a command that can't be run, or lost output, no new run starts, and those under way finish.
- Lost output changes no name's verdict, so that a command which isn't safe to repeat isn't run on it again. The report has a line for each successful run whose standard output was due and wasn't written whole, and `unprinted` has its names, even one that's unresolved as part of a batch whose halves both passed. A run that printed nothing, or lost only its errors, isn't among them.
- After a signal, printing goes on for about 5 seconds. An output that's still unread then is cut off, perhaps in mid-line.
- A run has /dev/null as its input, its own process group, and the user's variables apart from those that begin with `STET_`. A checker that needs one of those has to be written as `env STET_X=… checker`.
- A run is over when the command has exited and its standard output has closed. Its errors are read for 200 ms more, and any that a leftover process writes later are dropped without a word.
- At a signal a run's group gets SIGTERM, and SIGKILL once the run is over, or after 2 seconds. So a leftover process that holds neither stream is killed as soon as the run is over. One that holds only standard error doesn't keep a run going either, so it may get less than 2 seconds. A second Ctrl-C kills the runs at once. Ctrl-Z doesn't pause the runs, and `kill -9` ends each command but not what it started.
- A number of seconds is digits with at most one point, so `.5` will do, but not `+1`, `1e3` or `1s`. A limit is kept to the microsecond.
- A run that isn't over at its limit has timed out, however its command exits. Its group gets SIGTERM, and SIGKILL once the run is over, or after 2 seconds. What it prints until then is kept. A process that has left the group isn't signaled, and is waited for no longer than that. One that SIGKILL doesn't end is given up on half a second later.
- Time spent suspended by Ctrl-Z counts toward a limit, but a run that's then found to be over keeps its own result.
- A run that has timed out stays so if a signal comes before it's gone or shown, and keeps the rest of its 2 seconds, with no second SIGTERM. One that a signal stops first is unresolved, even if its limit passes while it's being stopped.
- A batch that timed out is split as a failed one is, but isn't narrowed if both halves pass. The report's lines for those come in the order of the input, after the combinations.
- A narrowing stops at a run that times out, and its names that aren't in a combination are unresolved. That brings no advice to raise the budget, even if the run was the last one allowed.
- A batch's passed names aren't run together if exactly those names have timed out together, whether the batch itself failed or timed out. Then, or if that run times out, they stay passed and are reported as `not tried together`, with no advice.
- Runs share any other descriptors that the shell opened, as for `3> log`. A pipe such as `<(…)` is used up by the first run that reads it, so a command that needs one isn't safe to repeat.
- Fewer jobs run than were asked for if the limit on open files is too low for them.
- A run's output waits in `$TMPDIR` or /tmp once it's over 8 MiB.
- The lists are in the order of the input, and replace those in the folder when the work ends. A signal waits for that, unless it's a second Ctrl-C or 30 seconds have gone by. If saving them is cut short, `passed` is missing, and the other files may be from an earlier session.
