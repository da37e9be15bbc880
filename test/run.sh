#!/bin/sh
# Runs the merger on real named pipes, with writers that come and go.
set -eu
. "$(dirname "$0")/helpers.sh"

start_merger start finish --wait 1h
test -p start
test -p finish

# Each line here has a writer of its own.
echo "$(stamp -300) 1" > start
echo "$(stamp -100) 3" > start
echo "$(stamp -200) 2" > finish
wait_for has_bibs feed '1 2'

# A writer vanishes mid-line, and another takes over.
printf '%s 10' "$(stamp -90)" > finish
wait_for grep -q 'finish cut_off .* 10$' race/scraps
echo "$(stamp -80) 4" > finish
wait_for has_bibs feed '1 2 3'

echo "$(stamp -250) 5" > finish
echo "$(stamp 3600) 6" > finish
wait_for has_bibs late '5 6'
grep -q 'finish: its clock says' log

# A reader replaces its pipe.
mkfifo new
mv new start
stamp > start
wait_for has_bibs feed '1 2 3 4'

# Another removes its pipe, and the merger makes it again.
rm start
wait_for test -p start

# A pipe that becomes an ordinary file is reported, and the other is still read.
touch new
mv new finish
wait_for grep -q "finish.* isn't a named pipe" log
echo "$(stamp) 7" > start

if "$PROGRAM" run race start 2> second; then echo "a second merger started"; exit 1; fi
grep -q 'another merger' second

stop_merger
grep -q 'held for the next run or finish: 1$' log

# The next run moves on without the quiet finish.
rm finish
start_merger start finish --wait 200ms
wait_for has_bibs feed '1 2 3 4 7'
stop_merger

# Finishing publishes what's still held, and folds the late readings in.
start_merger start finish --wait 1h
echo "$(stamp) 1" > finish
if "$PROGRAM" finish race 2> second; then echo "a running race was finished"; exit 1; fi
stop_merger
test "$("$PROGRAM" finish race)" = 'in the feed: 6, late: 2, scraps: 1'
has_bibs feed '1 2 3 4 7 1'
test "$(cut -d , -f 1,2 race/results.csv | paste -s -d ' ')" = 'place,bib 1,5 2,2 3,4 4,6 5,1 ,3 ,7'

# Finishing doesn't take the feed into the future, where the next run's readings would be late.
start_merger start finish
echo "$(stamp 50) 8" > start
stop_merger
"$PROGRAM" finish race > /dev/null
grep -q ' start 8 #9 still_ahead ' race/late
start_merger start finish --wait 200ms
echo "$(stamp) 9" > finish
wait_for has_bibs feed '1 2 3 4 7 1 9'
stop_merger

ln -s start alias
if "$PROGRAM" run race start alias 2> second; then echo "one pipe was read twice"; exit 1; fi
grep -q 'same pipe' second

# The same goes for a name that's changed during a run.
start_merger start finish
ln -sf start finish
wait_for grep -q 'finish.* same pipe' log
stop_merger
