#!/bin/sh
# Three checkpoints flood their pipes, each in its own way, while a fourth sends a few readings.
set -eu
. "$(dirname "$0")/helpers.sh"

start_merger readings noise endless calm --wait 1h
yes "$(stamp) 1" > readings &
yes > noise &
cat /dev/zero > endless &
wait_for grep -q ' noise unreadable ' race/scraps
wait_for grep -q ' endless too_long ' race/scraps

# A bad clock's readings come out at once, so each shows that the pipe has been read.
for bib in 1 2 3 4 5; do
  echo "$(stamp 3600) $bib" > calm
  wait_for grep -q " calm $bib " race/late
done

# Left alone, these floods would write hundreds of megabytes a second.
sleep 2
test "$(du -sm race | cut -f 1)" -lt 100

# The floods are still running, and end when their pipes close.
stop_merger
wait
"$PROGRAM" finish race > /dev/null
has_bibs late '1 2 3 4 5'

# A backlog that goes past the burst allowance, beside a silent checkpoint, is all published.
rm -r race
start_merger backlog silent --wait 3s
seq 505000 | sed "s/^/$(stamp -600) /" > backlog
wait_for grep -q ' 505000 #' race/feed

# A feed of that size is put back whole too.
mv race/feed whole
wait_for cmp -s whole race/feed
stop_merger
seq 505000 > expected
cut -d ' ' -f 3 race/feed | cmp - expected
test ! -s race/late

# And a race of that size can be corrected.
"$PROGRAM" correct race backlog --fast 8s --from 5001 > /dev/null
"$PROGRAM" finish race > /dev/null
test "$(grep -c 'backlog corrected$' race/results.csv)" = 500000
cmp whole race/feed

# If its reader sends it all again, a run with --once-within knows every line.
"$PROGRAM" correct race backlog --fast 0s > /dev/null
start_merger backlog silent --wait 1s --once-within 5s
cut -d ' ' -f 1,3 whole > backlog
wait_for grep -q ' 505000 #1010000 repeat ' race/late
stop_merger
test "$(grep -c ' repeat ' race/late)" = 505000
cmp whole race/feed
