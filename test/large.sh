#!/bin/sh
# Runs the built program on heaps of 301 and 401 rings, and checks both pages.
set -e

"$PROGRAM" 100 100 100 --seed 1 --out puzzle.svg --key key.svg

# The puzzle has the heap and the legend's four rings. The key has the heap and the freed chains.
test "$(grep -c '<g class="ring"' puzzle.svg)" -eq 305
test "$(grep -c '<g class="ring"' key.svg)" -eq 601
grep -q '<title>Cut Ring [A-Z][A-Z]*</title>' key.svg
test "$(cat puzzle.svg key.svg | grep -c -e NaN -e inf)" -eq 0

# Another run prints the same puzzle into a pipe.
"$PROGRAM" 100 100 100 --seed 1 | cmp - puzzle.svg

# Requests right at the limits work, and their seeds keep the answers of printed puzzles.
expect_answer() {
  answer=$1; shift
  "$PROGRAM" "$@" --out puzzle.svg --key key.svg
  test "$(grep -c '<g class="ring"' puzzle.svg)" -eq 405
  test "$(grep -c '<g class="ring"' key.svg)" -eq 801
  grep -q "<title>Cut Ring $answer</title>" key.svg
}

expect_answer AU 400 --seed 1
expect_answer IK $(yes 20 | head -n 20) --seed 0
