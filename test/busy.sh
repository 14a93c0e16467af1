#!/bin/sh
# Several people move files and folders as fast as they can, and none is ever listed as deleted.
set -eu
. "$(dirname "$0")/helpers.sh"

shuffle() {
  for _ in $(seq 300); do
    mv "photos/$1/a/photo.tif" "photos/$1/photo.tif"
    mv "photos/$1" "photos/moved $1"
    ln "photos/moved $1/photo.tif" "photos/moved $1/a/photo.tif"
    rm "photos/moved $1/photo.tif"
    mv "photos/moved $1" "photos/$1"
  done
  : > "$1.done"
}

for person in ann bo cy; do
  mkdir -p "photos/$person/a"
  echo "$person" > "photos/$person/a/photo.tif"
done

# With almost no time to settle, the watcher often loses track of a file that's on the move.
start_watcher --settle 1ms
for person in ann bo cy; do shuffle "$person" & done

check_until_done() {
  "$PROGRAM" list photos > out || exit 1
  if grep deleted out; then exit 1; fi
  test -e ann.done && test -e bo.done && test -e cy.done
}
eventually check_until_done

eventually prints 'protected: 3 files' status photos
stop_watcher
start_watcher
rm -r photos/ann photos/bo photos/cy
eventually prints '3 files deleted' list photos
prints restored restore photos "$(cut -d ' ' -f 1 out)"
test "$(wc -l < out)" = 3
test "$(cat photos/*/a/photo.tif | tr -d '\n')" = annbocy
stop_watcher
