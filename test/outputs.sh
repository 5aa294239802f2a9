#!/bin/sh
# Sends the two pages to files by every pair of routes. It takes the built program, since the
# simulated machine has no redirections.

"$PROGRAM" 1 1 --seed 1 --out puzzle.svg --key key.svg || exit 1

# Sends the puzzle to the file a by route $1, and the key to the name $2.
send() {
  case $1 in
    saved) "$PROGRAM" 1 1 --seed 1 --key "$2" --out a ;;
    saved_by_link) "$PROGRAM" 1 1 --seed 1 --key "$2" --out link_to_a ;;
    printed) "$PROGRAM" 1 1 --seed 1 --key "$2" > a ;;
    appended) "$PROGRAM" 1 1 --seed 1 --key "$2" >> a ;;
    saved_to_stdout) "$PROGRAM" 1 1 --seed 1 --key "$2" --out /dev/stdout > a ;;
    piped) { "$PROGRAM" 1 1 --seed 1 --key "$2"; echo $? > code; } | cat > a; return "$(cat code)" ;;
  esac 2> errors
}

ln -s a link_to_a
ln -s b link_to_b
failures=0

complain() {
  echo "puzzle $route, key to $name: $1"
  failures=$((failures + 1))
}

# Two places each get their own page, whole.
expect_both_pages() {
  route=$1; shift
  for name in "$@"; do
    rm -f a b
    send "$route" "$name" || complain "exit code $?"
    cmp -s a puzzle.svg && cmp -s b key.svg || complain "a page is missing or wrong"
  done
}

# One place is refused, and gets no part of the key.
expect_refusal() {
  route=$1; shift
  for name in "$@"; do
    rm -f a b
    send "$route" "$name"
    code=$?
    [ "$code" -eq 2 ] || complain "exit code $code"
    [ ! -s a ] || cmp -s a puzzle.svg || complain "the puzzle's file holds something else"
  done
}

for way in saved saved_by_link printed appended saved_to_stdout piped; do
  expect_both_pages $way b link_to_b
done

for way in saved saved_by_link printed appended saved_to_stdout; do
  expect_refusal $way a ./a "$PWD/a" link_to_a
done

for way in printed appended saved_to_stdout piped; do
  expect_refusal $way /dev/stdout /dev/fd/1
done

[ "$failures" -eq 0 ]
