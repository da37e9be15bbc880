#!/bin/sh
# Corrects a clock while the merger is running, is killed, and is paused.
set -eu
. "$(dirname "$0")/helpers.sh"

# an_hour_on TIME
an_hour_on() { date -u -d "$1 + 1 hour" +%Y-%m-%dT%H:%M:%S.%3NZ; }

restart_merger() {
  kill -KILL $merger
  wait $merger || true
  start_merger start finish --wait 200ms
}

# The finish is an hour fast. Its writer keeps the pipe open throughout.
for after_correction in true restart_merger; do
  rm -rf race
  start_merger start finish --wait 200ms
  exec 3> finish
  first=$(stamp -2)
  echo "$(an_hour_on "$first") 1" >&3
  wait_for grep -q ' 1 #1 clock_ahead ' race/late
  cp race/late late
  test "$("$PROGRAM" correct race finish --fast 1h 2>&1)" = 'finish fast 1:00:00.000 from #1'
  $after_correction
  second=$(stamp -1)
  echo "$(an_hour_on "$second") 2" >&3
  wait_for has_bibs feed 2
  test "$(cat race/feed)" = "$second finish 2 #2 stamp=$(an_hour_on "$second")"
  exec 3>&-
  stop_merger
  "$PROGRAM" finish race > /dev/null
  cmp late race/late
  printf '%s\n' place,bib,elapsed,start,finish,notes \
    "1,1,,,$first,finish corrected" "2,2,,,$second,finish corrected" | cmp - race/results.csv
done

# is_refused CODE WORD ARGUMENTS...
is_refused() {
  expected=$1 word=$2 code=0
  shift 2
  message=$("$PROGRAM" "$@" 2>&1) || code=$?
  test $code = "$expected" && echo "$message" | grep -q -e "$word"
}

start_merger start finish --wait 200ms
is_refused 2 half correct race half --fast 1h
is_refused 2 --from correct race finish --fast 1h --from 4

# Both commands give up on a paused merger, which doesn't act on them when it goes on.
kill -STOP $merger
is_refused 1 "didn't answer" corrections race &
listing=$!
is_refused 1 "didn't answer" correct race finish --slow 1h
wait $listing
kill -CONT $merger
test "$("$PROGRAM" corrections race)" = 'finish fast 1:00:00.000 from #1'

# Commands come all at once while the merger is killed again and again. Each counts once, and none
# keeps the merger from starting.
for round in 1 2 3 4 5 6; do
  commands=
  for i in 1 2 3; do
    "$PROGRAM" correct race start --slow "$round${i}s" --from 3 >> confirmed &
    commands="$commands $!"
  done
  sleep "0.$((round / 2))$((round % 2 * 5))"
  restart_merger
  for command in $commands; do wait "$command"; done
done

"$PROGRAM" corrections race | tail -n +2 | sort > listed
test "$(wc -l < listed)" = 18
sort confirmed | cmp - listed
stop_merger
