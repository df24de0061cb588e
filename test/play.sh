#!/bin/sh
# Plays the built program, $PROGRAM, through pipes, as a person would: it reads each report before
# it types the next line.
set -e

mkfifo typed printed
timeout 30 "$PROGRAM" 7 < typed > printed &
game=$!
exec 3> typed 4< printed

await() {
  while IFS= read -r line <&4; do
    case $line in *"$1"*) return ;; esac
  done
  echo "the game never printed '$1'"
  exit 1
}

await 'Press Enter'
echo >&3
await '3 orders left'
echo 'house wisp C' >&3
await '2 orders left'
echo 'next' >&3
await 'YEAR 1 OF 10, LATE RAINS'
echo 'quit' >&3
await 'seed was 7'
wait $game
