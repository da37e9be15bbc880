#!/bin/sh
# Announces each crossing once, on real pipes, and across stops, kills and `finish`.
set -eu
. "$(dirname "$0")/helpers.sh"

# The readings here are from a race that's over, so --max-age has to reach back to it.
start_replay() { start_merger start finish --max-age 500000h "$@"; }

# send CHECKPOINT BIB SECONDS...: sends a reading for each of these times after 08:00.
send() {
  checkpoint=$1 bib=$2
  shift 2
  printf "2026-10-04T08:00:%sZ $bib\n" "$@" > "$checkpoint"
}

# has FILE FIELDS LINES: tests those fields of each line of the race's file.
has() { test "$(cut -d ' ' -f "$2" "race/$1" | paste -s -d ' ')" = "$3"; }

kill_merger() {
  kill -KILL $merger
  wait $merger || true
}

# A bib is announced again once the span has gone by.
start_replay --wait 200ms --once-within 5s
send start 7 00.000
send start 8 00.040
send start 7 05.001
wait_for has feed 3,4 '7 #1 8 #2 7 #3'
stop_merger
rm -r race

# Another checkpoint is another crossing.
start_replay --wait 200ms --once-within 5s
send start 7 00.000
wait_for has feed 2 start
send finish 7 02.000
wait_for has feed 2 'start finish'
stop_merger
"$PROGRAM" finish race > /dev/null
grep -q '^1,7,0:00:02.000,' race/results.csv
rm -r race

# A crossing is read four times, and then sent again.
start_replay --wait 200ms --once-within 5s
send start 7 00.000 00.020 00.040 00.060
wait_for has late 4,5 '#2 repeat #3 repeat #4 repeat'
send start 7 00.000 00.020 00.040 00.060
wait_for grep -q ' #8 repeat ' race/late
has feed 4 '#1'
test "$(wc -l < log)" = 1
stop_merger
test "$("$PROGRAM" finish race)" = 'in the feed: 1, late: 7, scraps: 0'

# An earlier run's line counts though it had no span, and a run with none has no repeats.
for end_merger in stop_merger kill_merger; do
  rm -r race
  start_replay --wait 200ms
  send start 7 00.000
  wait_for has feed 4 '#1'
  $end_merger
  start_replay --wait 200ms --once-within 5s
  send start 7 05.000
  wait_for has late 4,5 '#2 repeat'
  $end_merger
  start_replay --wait 200ms
  send start 7 05.000
  wait_for has feed 4 '#1 #3'
  stop_merger
  has late 4,5 '#2 repeat'
done

# finish_after FIRST_OPTIONS LATEST_OPTIONS FEED: `finish` goes by the latest run, and not by the
# one that received the readings, even if it was killed as soon as it had started.
finish_after() {
  rm -r race
  start_replay --wait 1h $1
  send start 7 00.000 00.000 01.000
  stop_merger
  start_replay --wait 1h $2
  $end_merger
  "$PROGRAM" finish race > /dev/null
  has feed 4 "$3"
}

for end_merger in stop_merger kill_merger; do
  finish_after '' '--once-within 5s' '#1'
  finish_after '--once-within 5s' '--once-within 0s' '#1 #3'
  finish_after '--once-within 5s' '' '#1 #2 #3'
done
