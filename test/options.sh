#!/bin/sh
# Checks that each option reaches the rule that it's for. In each run, the option being tried is
# far from the other three.
set -eu
. "$(dirname "$0")/helpers.sh"

# --max-ahead and --max-age say which clocks are bad.
start_merger start finish --wait 3h --max-lag 2h --max-ahead 10m --max-age 30m
printf '%s\n' "$(stamp -1620) 1" "$(stamp 480) 2" "$(stamp -1920) 3" "$(stamp 720) 4" > start
stop_merger
test "$(cut -d ' ' -f 3,5 race/late | paste -s -d ' ')" = '3 clock_behind 4 clock_ahead'
rm -r race

# --wait is all that a quiet checkpoint gets.
start_merger start finish --wait 0s --max-lag 1h --max-ahead 2h --max-age 3h
echo "$(stamp) 1" > start
wait_for has_bibs feed 1
stop_merger
rm -r race

# --max-lag is what one gets on top of that if it keeps sending, but is behind. That's 2 seconds
# here, and a minute or more by any other option or by default.
lag_and() {
  stamp -600 > finish
  "$@"
}

start_merger start finish --wait 1s --max-lag 2s --max-ahead 2h --max-age 3h
echo "$(stamp -300) 1" > start
wait_for lag_and has_bibs feed 1
stop_merger
