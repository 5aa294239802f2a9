#!/bin/sh
# Runs the built program on a book that's at the limits: 100 puzzles, with up to 30 rings to free.
set -e

printf '40: 30\n40: 15 15\n20: 6 6 6 6\n' > plan.txt
"$PROGRAM" --book plan.txt --seed 1 --out book.html --key keys.html > list

test "$(grep -c '^<section>' book.html)" -eq 100
test "$(grep -c '^<section>' keys.html)" -eq 100
test "$(cat book.html keys.html | grep -c -e NaN -e inf)" -eq 0

# The list has the commands at the feet of both files, and the answers of the keys, in their order.
sed -n 's/^[0-9]*\. \(.*\): cut .*/\1/p' list > commands
test "$(sort -u commands | wc -l)" -eq 100
for file in book.html keys.html; do
  sed -n 's/.*>\(rings .* --seed .*\)<.*/\1/p' $file | cmp - commands
done

sed -n 's/.*: cut \(.*\),.*/\1/p' list > answers
sed -n 's/^<title>Cut Ring \(.*\)<.*/\1/p' keys.html | cmp - answers

# A pocket book of 100 puzzles has the list of the A4 one, and a page for each of its lines.
printf '10: 2 3\n20: 2 2 2\n20: 3 3\n50: 3 3 3\n' > plan.txt
"$PROGRAM" --book plan.txt --seed 1 --out book.html > list
"$PROGRAM" --book plan.txt --seed 1 --out book.html --key keys.html --paper a5 > pocket_list
cmp list pocket_list
sed -n 's/^[0-9]*\. \(.*\): cut .*/\1/p' list > commands
test "$(wc -l < commands)" -eq 100
for file in book.html keys.html; do
  sed -n 's/.*>\(rings .* --seed .*\)<.*/\1/p' $file | cmp - commands
done
