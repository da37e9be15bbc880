#!/bin/sh
# Saves over the feed of a running merger, as an editor or a slip of the hand would.
set -eu
. "$(dirname "$0")/helpers.sh"

publish() {
  echo "$(stamp) $1" > start
  wait_for grep -aq " start $1 #" race/feed
}

save_by_renaming() { cp older saved && mv saved race/feed; }
save_in_place() { cat older > race/feed; }
remove() { rm race/feed; }

start_merger start --wait 0s
publish 1
cp race/feed older
bib=1
for edit in save_by_renaming save_in_place remove; do
  publish $((bib += 1))
  cp race/feed whole
  $edit
  wait_for cmp -s whole race/feed
done

# A stop doesn't leave it spoiled either.
publish 5
remove
stop_merger
has_bibs feed '1 2 3 4 5'
test "$(grep -c 'race/feed.* put back' log)" = 4
