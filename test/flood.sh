#!/bin/sh
# Three checkpoints flood their pipes, each in its own way, while a fourth sends a few readings.
set -eu
. "$(dirname "$0")/helpers.sh"

start_merger readings noise endless calm --wait 1h
yes "$(stamp) 1" > readings &
yes 'not a reading, and long enough that this test does not fill the disk with scraps' > noise &
cat /dev/zero > endless &
wait_for grep -q ' noise unreadable ' race/scraps
wait_for grep -q ' endless too_long ' race/scraps

# A bad clock's readings come out at once, so each shows that the pipe has been read.
for bib in 1 2 3 4 5; do
  echo "$(stamp 3600) $bib" > calm
  wait_for grep -q " calm $bib " race/late
done

# The floods are still running, and end when their pipes close.
stop_merger
wait
"$PROGRAM" finish race > /dev/null
has_bibs late '1 2 3 4 5'

# A backlog of four times what the merger will hold, beside a silent checkpoint, is all published.
rm -r race
start_merger backlog silent --wait 1s
seq 1000000 | sed "s/^/$(stamp -600) /" > backlog
wait_for grep -q ' 1000000 #' race/feed
stop_merger
seq 1000000 > expected
cut -d ' ' -f 3 race/feed | cmp - expected
test ! -s race/late
