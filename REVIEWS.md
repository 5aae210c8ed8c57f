# Reviews

## 2027-01-06, second review, at 50b2d02

The code is as it was in the review below, so that review's three bugs are still open. Tried on the built program, with nothing wrong found apart from what's below:
- 3,000 random searches with a flaky checker, judged against a log of the runs. Nearly half were ended by a signal at a random moment.
- Checkers that use the terminal or stop themselves, `tostop`, Ctrl-Z and `bg`, and a terminal that hangs up.
- Odd surroundings: `nohup`, ignored SIGCHLD, blocked signals, limits on memory and file size, no PATH, a deleted working folder, exported functions, and odd values of TMPDIR.
- The lists' folder inside the tree that's being checked, reached by links, or swapped during the work, both inside and outside /tmp.
- The report's quoting, extreme time limits, 80,000 runs, 10,000 combinations, runs of two minutes, and a run's progress while 4 GB of another's output is printed.

### Bugs, worst first

**1. README.md's own example sometimes fails on good files, and blames a file that culprit made.** In a new folder:

    touch a b c
    for i in $(seq 1000); do
      find . ! -type d | culprit -r -t 5 --lists found sha256sum 2>&1 > /dev/null | grep 'failed alone'
    done

- Right: no line is printed and every session exits with 0, since all the user's files can be read and nothing else is changing the folder.
- Seen: 2% to 10% of the sessions say `failed alone: ./found/tmp-3607408521-…`, save that name in `failed` and exit with 1. No such file is there before or after.
- It happens with 2,000 files too, and more rarely when `found` is new. With the lists outside the tree, it didn't happen in 1,000 sessions.

**2. A list that's a link out of its folder costs this session's lists, and the last one's `passed`.** In a folder that isn't under /tmp or `$TMPDIR`:

    seq 3 | culprit -l found true
    mv found/failed failed.txt; ln -s ../failed.txt found/failed
    seq 3 | culprit -n 1 -l found test 2 -ne

- Right: the lists are saved, as they are when the same commands are run under /tmp. Or else the folder is refused before any run, with the old lists left as they were.
- Seen: every run is done, the old `passed` is deleted, and no list is saved. The exit code is 2, with `access is denied` and advice to edit package.stet. The report only counts the passed names, so they're recorded nowhere.
- A folder named `found/timeouts` is also noticed only after the runs, and also costs `passed`.
- So the example with links in bug 2 of the review below behaves as it says only under /tmp or `$TMPDIR`. Test a fix for either bug elsewhere too.

**3. Narrowing many batches whose failures print a lot runs out of open files, even with one job.**

    ulimit -n 64
    seq 240 | culprit -r -P 1 -n 4 sh -c '[ $# -lt 4 ] || { head -c 9000000 /dev/zero; exit 1; }' sh 2>&1 | grep -a ^culprit

- Right: 60 combinations and exit code 1, as with 7000000 bytes. NOTES.md says that a low limit on open files just means fewer jobs.
- Seen: `can't run sh: too many files are open`, exit code 2, and no combination is found. It's the same with a limit of 256 and 1,000 names.
- With failures just under 8 MiB, memory grows instead: 800 names took 1.5 GB.

### For the owner to decide

All were seen.
- **A checker that reads only its first name passes the others.** `printf 'ok.sh\nbad.sh\n' | culprit -r bash -n` passes both and exits with 0, though bad.sh has a syntax error. It's the ticket's trouble with awk, but needs `-n 1`, and README.md doesn't warn of it.
- **Only a dash is refused.** Awk takes the name `x=1.txt` for an assignment, and gcc takes `@b.c` for a file of options, so both pass unread.
- **Ctrl-Z can get a good name called bad.** A run that prints more than a pipe holds can't finish while culprit is suspended. With `-t 1` and a pause of 1.5 s, `sleep 0.2; seq 100000` is saved in `failed`, while `sleep 0.2; seq 1000` passes.
- **A failure's only explanation can be dropped.** If a batch fails, both halves pass, and then it passes again or the budget is spent, the exit code is 1 but nothing that the failed run printed is shown.
- **A checker that can't take so many names leaves them all unresolved.** With `ulimit -n 1024`, `culprit -r paste` on 3,000 good files spends all 1,000 repeats and passes none. It advises a larger budget, where `-n` is the cure.
- **A wrapper's missing command is blamed on the names.** `seq 4 | culprit -r env nosuch` calls all four failed, for exit code 127.
- **One run that asks for the terminal stops the whole search,** and what it printed isn't shown. The report comes after advice meant for a programmer, to `use group: :inherit`.

## 2027-01-06, at 9a080f6

Tried on the built program, with nothing wrong found apart from what's below:
- 2,000 random searches, judged against a log of the runs: bad names, combinations, hangs, short budgets, doubled names and odd bytes, with and without `--before-each`.
- Odd WORDs and options, the ticket's 200 awk files, and the program as its own checker.
- Three million names, the longest name and WORD, stack limits from 64 KiB to none, 2,000 jobs at once, and 4.4 GB of output.
- Signals and timeouts with 14 shapes of worker, after a suspension and on a terminal, and with a terminal or socket that nobody reads.
- Full, closed and shared outputs, and lists that are linked, removed in use or piped back in.

### Bugs, worst first

**1. Runs that exit with 129 or 143 take minutes, and get a good name called bad.**

    seq 200 | culprit -n 1 -P 4 -t 5 -l found \
      sh -c '[ $1 = 1 ] || exit 129; head -c 50000000 /dev/zero' sh > /dev/null 2>&1

- Right: 1 passes, since its run needs a fraction of a second, whatever the others exit with. With `exit 128` it does, and the whole session takes 0.15 s.
- Seen: it takes 10 s, and 1 times out and is saved in `failed` and `timeouts`. It times out with `exit 143` too.
- The slowness needs no limit. Git exits with 129 for a mistyped option: `seq 1500 | culprit -n 1 git hash-object --bogus` takes 78 s, and `xargs -P4 -n1` takes 1 s. 3,000 runs of `exit 129` take 156 s, and of `exit 128`, 1.2 s.

**2. Saving the lists drops the permissions or the link of `passed`, and of no other list.**

    seq 3 | culprit -l found true; chmod 600 found/*; seq 3 | culprit -l found true

- Right: all six lists stay private.
- Seen: five keep mode 600, and `passed` becomes 644, so anyone can read its names.

With links:

    for f in passed failed; do mv found/$f $f.txt; ln -s ../$f.txt found/$f; done
    seq 3 | culprit -n 1 -l found test 2 -ne

- Right: both links are treated alike, so that a name is in exactly one list.
- Seen: `failed.txt` is updated to 2, but the link `passed` is replaced by a file, and `passed.txt` still has 1, 2 and 3. There's no warning.

**3. A signal just after a run has succeeded throws its result and output away,** if a leftover process holds its standard error. The window is about 200 ms.

    echo a | culprit sh -c 'echo done; (sleep 0.1; kill $PPID; sleep 1) > /dev/null &' sh

- Right: `a` passes and `done` is printed. By NOTES.md the run was over, since its command had exited with 0 and its standard output had closed. A limit that passes at the same moment (`-t 0.1`) leaves it passed.
- Seen: `unresolved (the run didn't finish): a`, and nothing is printed. A user would run it again, even if it isn't safe to repeat.

### For the owner to decide

These follow from what README.md or NOTES.md says, or leaves open, but each could hurt. All were seen.
- **A worker may not get its 2 seconds.** Let `work` be the ticket's worker. `(work) > log 2>&1; :` is killed within 10 ms of Ctrl-C, and `work | cat &` after 200 ms. Neither leaves `cleaned`, though neither run was over when the signal came. A timeout does the same.
- **A second Ctrl-C, or one Ctrl-\\, loses the session.** There's no report and no lists, even for names that had passed. A second Ctrl-C 250 ms after the first is enough, while a worker cleans up.
- **`setsid` hides every failure.** `seq 4 | culprit -r setsid false` passes all four and exits with 0, where xargs exits with 123. A run leads its own group, so `setsid` forks.
- **`timeout` inside a script outlives the run,** since it leaves the group. With `culprit -t 0.3 sh -c 'timeout 9 …; :' sh`, the work went on after the report.
- **A bad name can be reported as a combination.** If 1 fails unless 2 is with it, and `1 2 3 4` fails, the report says `fail together: 1 4`. 1 is never run alone, and 4 is innocent.
- **An empty input empties the saved lists,** with exit code 0, as in `find /nope | culprit -l found true`. Piping `found/timeouts` back in with `-l found` also drops all the other names.
- **A used-up `<(…)` passes bad names.** With `-r` and a list of forbidden names given that way, all of them end as passed, though the exit code is 1.
- **Late errors vanish.** A checker that sends its errors through a filter which takes half a second fails with no explanation.
- **Output has no cap.** `culprit -t 1 yes` spooled 900 MB in that second, and then copied it all to standard error.
- **A lock on the lists' folder hangs the session.** `flock found culprit -l found true` does its runs, and then waits for that lock.
