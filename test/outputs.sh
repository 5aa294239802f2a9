#!/bin/sh
# Runs the built program with real redirections, which the simulated machine doesn't have.

# The key may not replace a puzzle that's printed into the same file.
"$PROGRAM" --seed 1 --key both.svg > both.svg
code=$?
if [ "$code" -ne 2 ] || grep -q '<title>Cut Ring' both.svg; then
  echo "the key took the printed puzzle's place, with exit code $code"
  exit 1
fi
