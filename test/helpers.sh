# Shared by the scripts here. They run in an empty folder, with the built program in $PROGRAM.

# wait_for TEST...: waits up to 30 seconds for the test to pass.
wait_for() {
  for _ in $(seq 600); do
    if "$@"; then return; fi
    sleep 0.05
  done
  echo "still not true: $*"
  tail -n 20 log race/feed race/late race/scraps
  exit 1
}

# stamp [SECONDS]: prints the time, or the time that many seconds from now.
stamp() { date -u -d "${1:-0} seconds" +%Y-%m-%dT%H:%M:%S.%3NZ; }

start_merger() {
  : > log
  "$PROGRAM" run race "$@" 2>> log &
  merger=$!
  trap 'kill -KILL $merger 2> /dev/null || true' EXIT
  wait_for grep -q 'marathon: started' log
}

stop_merger() {
  kill -TERM $merger
  wait $merger
  trap - EXIT
}

# has_bibs FILE BIBS: tests that the race's file has exactly these bibs, in this order.
has_bibs() { test "$(cut -d ' ' -f 3 "race/$1" | paste -s -d ' ')" = "$2"; }
