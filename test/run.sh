#!/bin/sh
# Plays the built program, $PROGRAM. It runs in an empty folder.
set -eu

expect_text() {
  grep -qF -- "$2" "$1" || { echo "expected '$2' in $1, but got: $(cat "$1")"; exit 1; }
}

# The date ends by itself, however long the input goes on.
yes 4 | "$PROGRAM" --seed 1 > out
expect_text out '9:05, 1 turn left'
expect_text out 'use --seed 1.'

# The chef can fill a gap on every turn of the longest date.
yes 4 | "$PROGRAM" --seed 1 --turns 60 > out
expect_text out '12:25, 1 turn left'
expect_text out 'use --seed 1 --turns 60.'

# Neither a 50 MB line nor bytes that aren't text cost a turn.
{ head -c 50000000 /dev/zero | tr '\0' x; printf '\n\377\376\n1\n'; } | "$PROGRAM" --seed 1 > out
test "$(grep -c "isn't within reach" out)" = 2
test "$(grep -c 'turns left' out)" = 2

# Input that can't be read is an error, and not an evening in which you said nothing.
status=0
"$PROGRAM" --seed 1 < . > out 2> errors || status=$?
test "$status" = 2
expect_text errors 'standard input'
test "$(grep -c 'second date' out)" = 0

# A random evening's seed is out before the first move, so even a kill can't lose it in a buffer.
mkfifo moves
"$PROGRAM" --turns 30 < moves > cut_off &
game=$!
exec 3> moves
for _ in $(seq 300); do
  if grep -q 'Coming round' cut_off; then break; fi
  sleep 0.1
done
kill -KILL "$game"
wait "$game" 2> /dev/null || true
expect_text cut_off 'To have this evening again, use --seed '
