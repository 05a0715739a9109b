#!/bin/sh
# Runs the built program, $PROGRAM, in an empty folder.
set -eu

# Runs the program, saves what it prints in the files out and err, and checks its exit code.
bracket() {
  expected_code=$1
  shift
  code=0
  "$PROGRAM" "$@" > out 2> err || code=$?
  if [ "$code" != "$expected_code" ]; then
    echo "$*: expected exit code $expected_code, but got $code: $(cat err)"
    exit 1
  fi
}

expect_text() {
  grep -qF -- "$2" "$1" || { echo "expected '$2' in $1, but got: $(cat "$1")"; exit 1; }
}

echo '[Trail Blazers, Heat] best of 3 (Heat)  # game 1 went to overtime' > playoffs.txt
bracket 0 check playoffs.txt
expect_text out '2 of 2 teams are still in'

bracket 2 check missing.txt
expect_text err 'no such file or folder'

bracket 0 --help
expect_text out usage

# Recording through a link changes the file behind it, and keeps its permissions.
chmod 640 playoffs.txt
ln -s playoffs.txt link.txt
bracket 0 record link.txt 'trail blazers' heat
expect_text playoffs.txt '(Heat, Trail Blazers)  # game 1 went to overtime'
test -L link.txt
ls -l playoffs.txt | grep -q '^-rw-r-----'

# Of twelve runs at once, exactly the four that the series has room for are recorded.
echo '[A, B] best of 7' > race.txt
for run in 1 2 3 4 5 6 7 8 9 10 11 12; do
  "$PROGRAM" record race.txt A B > "run$run.out" 2> /dev/null &
done
wait
test "$(cat run*.out | grep -c Recorded)" = 4
test "$(cat race.txt)" = '[A, B] best of 7 (A, A, A, A)'

# Of twelve runs that take back the same game at once, exactly one does.
for run in 1 2 3 4 5 6 7 8 9 10 11 12; do
  "$PROGRAM" undo race.txt A B --game 4 > "run$run.out" 2> /dev/null &
done
wait
test "$(cat run*.out | grep -c Undone)" = 1
test "$(cat race.txt)" = '[A, B] best of 7 (A, A, A)'
