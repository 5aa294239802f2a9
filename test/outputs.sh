#!/bin/sh
# Sends the two pages to files by every pair of routes. It takes the built program, since the
# simulated machine has no redirections.

"$PROGRAM" 1 1 --seed 1 --out puzzle.svg --key key.svg || exit 1

# Sends the puzzle to the file a by route $1, and the key to the name $2.
send() {
  case $1 in
    saved) "$PROGRAM" 1 1 --seed 1 --key "$2" --out a ;;
    saved_by_link) "$PROGRAM" 1 1 --seed 1 --key "$2" --out link_to_a ;;
    printed) "$PROGRAM" 1 1 --seed 1 --key "$2" > a ;;
    appended) "$PROGRAM" 1 1 --seed 1 --key "$2" >> a ;;
    saved_to_stdout) "$PROGRAM" 1 1 --seed 1 --key "$2" --out /dev/stdout > a ;;
    piped) { "$PROGRAM" 1 1 --seed 1 --key "$2"; echo $? > code; } | cat > a; return "$(cat code)" ;;
  esac 2> errors
}

ln -s a link_to_a
ln -s b link_to_b
mkdir folder
failures=0
lost_key="the puzzle was written, but its key wasn't"

complain() {
  echo "puzzle $route, key to $name: $1"
  failures=$((failures + 1))
}

# Two places each get their own page, whole.
expect_both_pages() {
  route=$1; shift
  for name in "$@"; do
    rm -f a b
    send "$route" "$name" || complain "exit code $?"
    cmp -s a puzzle.svg && cmp -s b key.svg || complain "a page is missing or wrong"
  done
}

# One place is refused, and gets no part of either page. Only the shell may have made its file.
expect_refusal() {
  route=$1; shift
  for name in "$@"; do
    rm -f a b
    send "$route" "$name"
    code=$?
    [ "$code" -eq 2 ] || complain "exit code $code"
    [ ! -s a ] || complain "the puzzle's file was written"
    case $route in saved | saved_by_link) [ ! -e a ] || complain "a new file was left" ;; esac
  done
}

# A key that can't be saved stops the puzzle too.
expect_failure() {
  route=$1; shift
  for name in "$@"; do
    rm -f a b
    send "$route" "$name"
    code=$?
    [ "$code" -eq 3 ] || complain "exit code $code"
    [ ! -s a ] || complain "the puzzle was written"
    grep -q "$lost_key" errors && complain "the puzzle was said to be written"
  done
}

for way in saved saved_by_link printed appended saved_to_stdout piped; do
  expect_both_pages $way b link_to_b
  expect_failure $way missing/b folder /proc/version
done

for way in saved saved_by_link printed appended saved_to_stdout; do
  expect_refusal $way a ./a "$PWD/a" link_to_a
done

for way in printed appended saved_to_stdout piped; do
  expect_refusal $way /dev/stdout /dev/fd/1
done

# Named pipes are each opened once, the puzzle's first, so one reader can take them in turn.
route=named_pipe name=key_pipe
mkfifo puzzle_pipe key_pipe
timeout 20 cat puzzle_pipe key_pipe > both &
timeout 20 "$PROGRAM" 1 1 --seed 1 --out puzzle_pipe --key key_pipe || complain "exit code $?"
wait
cat puzzle.svg key.svg | cmp -s - both || complain "a page is missing or wrong"

# A device or a stream takes the key too.
route=saved name=/dev/null
send "$route" "$name" && cmp -s a puzzle.svg || complain "the puzzle is missing or wrong"
for name in /dev/stdout /dev/fd/3; do
  send "$route" "$name" 3>&1 | cmp -s - key.svg || complain "the key is missing or wrong in a pipe"
  send "$route" "$name" > b 3>&1 && cmp -s b key.svg || complain "the key is missing or wrong"
done

# A book's list is printed, so its plan, its puzzles and its keys all have to be somewhere else.
route=book
echo '2: 1 1' > plan
ln plan same_plan
"$PROGRAM" --book plan --seed 1 --out book.html --key keys.html > list || complain "exit code $?"

for name in '--out a' '--out link_to_a' '--out /dev/stdout' '--out b --key a' \
    '--out b --key /dev/fd/1' '--out same_plan' '--out b --key same_plan' '--out b --key link_to_b'; do
  rm -f a b
  "$PROGRAM" --book plan $name > a 2> errors
  [ $? -eq 2 ] && [ ! -s a ] && [ ! -e b ] || complain "it wasn't refused cleanly"
done

name="b, with the list added to the plan"
"$PROGRAM" --book plan --out b >> plan 2> errors
[ $? -eq 2 ] && [ ! -e b ] && [ "$(cat plan)" = '2: 1 1' ] || complain "it wasn't refused cleanly"

name="b, with the plan read from the list's pipe"
{ timeout 20 "$PROGRAM" --book /dev/stdout --out b 2> errors; echo $? > code; } | cat > a
[ "$(cat code)" -eq 2 ] || complain "exit code $(cat code)"

name="key_pipe, with every place a pipe"
timeout 20 cat puzzle_pipe key_pipe > both &
cat plan | timeout 20 "$PROGRAM" --book /dev/stdin --seed 1 --out puzzle_pipe --key key_pipe \
  | cmp -s - list || complain "the list is missing or wrong"
wait
cat book.html keys.html | cmp -s - both || complain "a file is missing or wrong"

name="a, with no room for the list"
"$PROGRAM" --book plan --seed 1 --out b --key a > /dev/full 2> errors
[ $? -eq 3 ] && cmp -s b book.html && cmp -s a keys.html || complain "the loss wasn't reported"
grep -q "$lost_key" errors && complain "the key was said to be lost"

# A key that's lost after its puzzle is reported, even if it was going to a pipe that has closed.
expect_lost_key() {
  [ "$1" -eq 3 ] && cmp -s a puzzle.svg && grep -q "$lost_key" errors || complain "exit code $1"
  rm -f a
}

route=saved name="a full standard output"
send saved /dev/stdout > /dev/full
expect_lost_key $?

mkfifo has_closed
for name in /dev/stdout /dev/fd/1 /dev/fd/3; do
  { read -r _ < has_closed; send saved $name 3>&1; echo $? > code; } | { exec <&-; echo > has_closed; }
  expect_lost_key "$(cat code)"
done

[ -L link_to_a ] && [ -L link_to_b ] || complain "a link was replaced"
[ "$failures" -eq 0 ]
