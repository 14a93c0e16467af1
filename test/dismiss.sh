#!/bin/sh
# Finding one photograph, restoring it and dismissing the rest, with the kernel's own locks.
set -eu
. "$(dirname "$0")/helpers.sh"

if ! command -v flock > /dev/null || ! command -v prlimit > /dev/null; then
  echo "it takes flock and prlimit to make a dismissal fail" > "$SKIP_FILE"
  exit 0
fi

# exits CODE COMMAND...: whether the command exits with that code.
exits() {
  code=$1
  shift
  "$@" > out 2> errors && found=0 || found=$?
  last_check="$*, which exited with $found"
  test "$found" = "$code"
}

has_spares() { test "$(ls photos/.safetynet/store-*/spares | wc -l)" = "$1"; }

mkdir -p photos/vases/empty photos/vases/detail
for name in mask vases/IMG_1 'vases/a[1]' "vases/$(printf 'caf\351')"; do
  echo old > "photos/$name.tif"
done
seq -f photos/vases/detail/%g.tif 3000 | while read -r path; do : > "$path"; done
start_watcher --keep-free 1000T
rm -r photos/vases
eventually prints '3,003 files deleted' list photos

exits 2 "$PROGRAM" find photos ''
prints 'deleted: vases/IMG_1.tif (4 B)' find photos 'img_1.*' 'a[1].tif' 'caf?.tif'
test "$(wc -l < out)" = 3
prints 'restored vases/IMG_1.tif' restore photos 1 --only IMG_1.tif
test "$(ls photos/vases)" = IMG_1.tif

# A dismissal that can't get the lock, or can't write, has no effect.
started=$(seconds)
exits 1 flock photos/.safetynet/store-*/spares "$PROGRAM" dismiss photos 1
waited=$(($(seconds) - started))
last_check="a wait of $waited s for the lock"
test "$waited" -lt 15
exits 1 prlimit --fsize=0 "$PROGRAM" dismiss photos 1
prints '3,002 files deleted' list photos

# One that's made behind a suspended watcher's back outlasts the watcher.
flock photos/.safetynet/store-*/spares kill -STOP "$watcher"
prints 'dismissed vases/a[1].tif' dismiss photos 1 --only 'a[1].tif'
prints 'vases/a[1].tif' leftovers photos
kill -KILL "$watcher"
wait "$watcher" || true
start_watcher --keep-free 1000T
eventually has_spares 3003

prints 'dismissed vases/detail/3000.tif' dismiss photos 1 --only detail
eventually has_spares 3
prints '1 file deleted from vases (4 B)' list photos
test "$(grep -c 'no longer held' out)" = 0
stop_watcher
