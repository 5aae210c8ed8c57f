#!/bin/sh
# Tests the output and exit codes of the built program, $PROGRAM. It runs in an empty folder.
set -eu

# Runs a command, saves what it prints in the files out and err, and checks its exit code.
expect_exit() {
  expected_code=$1
  shift
  code=0
  "$@" > out 2> err || code=$?
  if [ "$code" != "$expected_code" ]; then
    echo "$*: expected exit code $expected_code, but got $code: $(cat err)"
    exit 1
  fi
}

expect_text() {
  grep -qF -- "$2" "$1" || { echo "expected '$2' in $1, but got: $(cat "$1")"; exit 1; }
}

# Spaces, line breaks, quotes and bytes that aren't UTF-8 reach the command unchanged.
printf ' a b \0c\nd\n\0"e\\\0\377\376\0\364\217\272\200\0*\0' > odd
expect_exit 0 "$PROGRAM" -0 printf '%s\0' < odd
cmp odd out

# They reach the lists unchanged too.
expect_exit 1 "$PROGRAM" -0 -r --lists lists false < odd
cmp odd lists/failed

# A crash is a failure like any other.
seq 100 > numbers
expect_exit 1 "$PROGRAM" -r sh -c 'for n; do [ "$n" != 42 ] || kill -SEGV $$; echo "$n"; done' sh < numbers
expect_text err 'culprit: 42: killed by signal 11'
expect_text err '99 passed, 1 failed, 0 unresolved'
sort -n out > sorted
grep -vx 42 numbers | cmp - sorted

# A bad name doesn't hide a combination, and no output is printed again for the run that finds it.
hidden='case " $* " in *" 1 "*) exit 1;; *" 2 "*"4 "*) exit 1;; esac; echo ok "$@"'
seq 4 | expect_exit 1 "$PROGRAM" -r -P 1 --lists lists sh -c "$hidden" sh
expect_text err 'failed, but each had passed before: 3 names from 2 to 4'
printf 'ok 2\nok 3 4\n' | cmp - out
echo 3 | cmp - lists/passed

# With a word before each name, awk loads every file, so the broken one is found.
for name in a c d; do echo "BEGIN { print \"$name\" }" > $name.awk; done
echo 'function broken( {' > b.awk
printf '%s.awk\n' a b c d | expect_exit 1 "$PROGRAM" -r -P 1 -l found --before-each=-f awk
printf 'a\nc\nd\n' | cmp - out
expect_text err 'failed alone: b.awk'
expect_text err '4 names in 6 runs: 3 passed, 1 failed, 0 unresolved'
printf 'found/%s\n' failed passed unresolved | expect_exit 0 "$PROGRAM" cat
printf '%s.awk\n' b a c d | cmp - out

# A combination is found and reported without the word.
clash='case " $* " in *" -f 2 "*"-f 4 "*) echo clash; exit 1;; esac; echo ok "$@"'
seq 4 | expect_exit 1 "$PROGRAM" -r -P 1 --before-each=-f sh -c "$clash" sh
printf 'ok -f 1 -f 2\nok -f 3 -f 4\n' | cmp - out
expect_text err 'unresolved (fail together): 2 4'

# The word is passed exactly as it was given, but can't be empty.
for word in 'x y' ' "*\ ' -- a=b "$(printf '\377\n\376')"; do
  printf 'x y\0p\nq\0' | expect_exit 0 "$PROGRAM" -0 --before-each="$word" printf '[%s]'
  printf '[%s][x y][%s][p\nq]' "$word" "$word" | cmp - out
done
expect_exit 2 "$PROGRAM" --before-each '' echo ran < numbers
expect_text err --before-each
[ ! -s out ]

# A command that can't be started is no name's fault.
echo 'exit 1' > script
expect_exit 2 "$PROGRAM" -r ./script < numbers
expect_text err "can't run ./script"
chmod +x script
expect_exit 2 "$PROGRAM" -r ./script < numbers
expect_text err '0 passed, 0 failed, 100 unresolved'

# More jobs than there are file descriptors for take turns.
(ulimit -n 64; expect_exit 0 "$PROGRAM" -n 1 -P 100 true < numbers)

# Output too long for memory comes out whole, and only from the runs that succeed.
printf '1\n2\n3\n' > three
long='seq 2000000; case "$*" in *2*) exit 1; esac'
mkdir scratch
expect_exit 1 env TMPDIR="$PWD/scratch" "$PROGRAM" -r sh -c "$long" sh < three
{ seq 2000000; seq 2000000; } | cmp - out
rmdir scratch

# If there's no room for it, that's said, and no part of it is passed off as the whole.
expect_exit 2 env TMPDIR="$PWD/scratch" "$PROGRAM" sh -c 'seq 2000000' < three
expect_text err 'output was lost'
[ ! -s out ]
expect_exit 2 env TMPDIR="$PWD/scratch" "$PROGRAM" sh -c 'seq 2000000 >&2' < three
expect_text err 'output was lost'

# A run's input is /dev/null.
expect_exit 0 "$PROGRAM" sh -c 'readlink /proc/self/fd/0' < three
expect_text out /dev/null

# The command can use a descriptor that the shell opened for it.
expect_exit 0 "$PROGRAM" -r sh -c 'echo "$@" >&3' sh < three 3> log
expect_text log '1 2 3'

# A success's output comes out whole, even if a signal arrives while it's being printed.
mkfifo pipe
"$PROGRAM" sh -c 'seq 2000000' < three > pipe 2> report &
culprit=$!
{ read -r first; kill -TERM $culprit; sleep 0.2; echo "$first"; cat; } < pipe > printed
expect_exit 143 wait $culprit
seq 2000000 | cmp - printed
expect_text report '3 passed'

# A signal reaches what the command started too. A run that then exits with 0 hasn't passed.
"$PROGRAM" -r sh -c 'trap "exit 0" TERM; sleep 60 & echo $! > sleeper; wait' sh < numbers 2> report &
culprit=$!
until [ -s sleeper ]; do sleep 0.05; done
kill -TERM $culprit
expect_exit 143 wait $culprit
expect_text report '0 passed, 0 failed, 100 unresolved'
if grep -qs '^State:.*sleeping' "/proc/$(cat sleeper)/status"; then
  echo 'a process was left running'
  exit 1
fi

expect_exit 0 "$PROGRAM" --help
expect_text out usage
expect_text out '--before-each WORD'
