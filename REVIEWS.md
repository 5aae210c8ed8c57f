# Reviews

## 2027-01-06, at 9a080f6

Tried on the built program, with nothing wrong found apart from what's below:
- 2,000 random searches, judged against a log of the runs: bad names, combinations, hangs, short budgets, doubled names and odd bytes, with and without `--before-each`.
- Odd WORDs and options, the ticket's 200 awk files, and the program as its own checker.
- Three million names, the longest name and WORD, stack limits from 64 KiB to none, 2,000 jobs at once, and 4.4 GB of output.
- Signals and timeouts with 14 shapes of worker, after a suspension and on a terminal, and with a terminal or socket that nobody reads.
- Full, closed and shared outputs, and lists that are linked, removed in use or piped back in.

### Bugs, worst first

**1. Runs that exit with 129 or 143 take minutes, and get a good name called bad.**

    seq 200 | culprit -n 1 -P 4 -t 5 -l found \
      sh -c '[ $1 = 1 ] || exit 129; head -c 50000000 /dev/zero' sh > /dev/null 2>&1

- Right: 1 passes, since its run needs a fraction of a second, whatever the others exit with. With `exit 128` it does, and the whole session takes 0.15 s.
- Seen: it takes 10 s, and 1 times out and is saved in `failed` and `timeouts`. It times out with `exit 143` too.
- The slowness needs no limit. Git exits with 129 for a mistyped option: `seq 1500 | culprit -n 1 git hash-object --bogus` takes 78 s, and `xargs -P4 -n1` takes 1 s. 3,000 runs of `exit 129` take 156 s, and of `exit 128`, 1.2 s.

**2. Saving the lists drops the permissions or the link of `passed`, and of no other list.**

    seq 3 | culprit -l found true; chmod 600 found/*; seq 3 | culprit -l found true

- Right: all six lists stay private.
- Seen: five keep mode 600, and `passed` becomes 644, so anyone can read its names.

With links:

    for f in passed failed; do mv found/$f $f.txt; ln -s ../$f.txt found/$f; done
    seq 3 | culprit -n 1 -l found test 2 -ne

- Right: both links are treated alike, so that a name is in exactly one list.
- Seen: `failed.txt` is updated to 2, but the link `passed` is replaced by a file, and `passed.txt` still has 1, 2 and 3. There's no warning.

**3. A signal just after a run has succeeded throws its result and output away,** if a leftover process holds its standard error. The window is about 200 ms.

    echo a | culprit sh -c 'echo done; (sleep 0.1; kill $PPID; sleep 1) > /dev/null &' sh

- Right: `a` passes and `done` is printed. By NOTES.md the run was over, since its command had exited with 0 and its standard output had closed. A limit that passes at the same moment (`-t 0.1`) leaves it passed.
- Seen: `unresolved (the run didn't finish): a`, and nothing is printed. A user would run it again, even if it isn't safe to repeat.

### For the owner to decide

These follow from what README.md or NOTES.md says, or leaves open, but each could hurt. All were seen.
- **A worker may not get its 2 seconds.** Let `work` be the ticket's worker. `(work) > log 2>&1; :` is killed within 10 ms of Ctrl-C, and `work | cat &` after 200 ms. Neither leaves `cleaned`, though neither run was over when the signal came. A timeout does the same.
- **A second Ctrl-C, or one Ctrl-\\, loses the session.** There's no report and no lists, even for names that had passed. A second Ctrl-C 250 ms after the first is enough, while a worker cleans up.
- **`setsid` hides every failure.** `seq 4 | culprit -r setsid false` passes all four and exits with 0, where xargs exits with 123. A run leads its own group, so `setsid` forks.
- **`timeout` inside a script outlives the run,** since it leaves the group. With `culprit -t 0.3 sh -c 'timeout 9 …; :' sh`, the work went on after the report.
- **A bad name can be reported as a combination.** If 1 fails unless 2 is with it, and `1 2 3 4` fails, the report says `fail together: 1 4`. 1 is never run alone, and 4 is innocent.
- **An empty input empties the saved lists,** with exit code 0, as in `find /nope | culprit -l found true`. Piping `found/timeouts` back in with `-l found` also drops all the other names.
- **A used-up `<(…)` passes bad names.** With `-r` and a list of forbidden names given that way, all of them end as passed, though the exit code is 1.
- **Late errors vanish.** A checker that sends its errors through a filter which takes half a second fails with no explanation.
- **Output has no cap.** `culprit -t 1 yes` spooled 900 MB in that second, and then copied it all to standard error.
- **A lock on the lists' folder hangs the session.** `flock found culprit -l found true` does its runs, and then waits for that lock.
