#!/bin/sh
# What `list` and `status` say when spares are removed or writes fail, with the kernel's own locks.
set -eu
. "$(dirname "$0")/helpers.sh"

if ! command -v prlimit > /dev/null; then
  echo "it takes prlimit to make the watcher's writes fail" > "$SKIP_FILE"
  exit 0
fi

mkdir -p photos/vases
for name in mask vases/1 vases/2 vases/3; do echo old > "photos/$name.tif"; done
start_watcher

# The reserve has its blocks, and isn't just a hole.
for name in reserve.1 reserve.2; do
  test "$(du -k photos/.safetynet/store-*/"$name" | cut -f1)" -ge 64
done

# fails TEXT ARGUMENT...: whether the program exits with 1, and says just that on standard error.
fails() {
  last_check="fails $*"
  text=$1
  shift
  "$PROGRAM" "$@" > out 2> errors && return 1
  test $? = 1 && test "$(cat errors)" = "$text"
}

prlimit --pid "$watcher" --fsize=0:
rm -r photos/vases
eventually fails "recent changes aren't recorded yet" list photos
test ! -s out
fails "recent changes aren't recorded yet" status photos

# A change makes the watcher try again without waiting for a minute.
prlimit --pid "$watcher" --fsize=unlimited:
chmod 600 photos/mask.tif
eventually prints '3 files deleted from vases' list photos
prints 'restored vases/1.tif' restore photos 1
eventually prints 'protected: 4 files' status photos

kill -STOP "$watcher"
rm photos/.safetynet/store-*/spares/*
fails '' status photos
test "$(grep -c '^not protected' out)" = 4
kill -CONT "$watcher"
stop_watcher
grep -q 'made 4 missing spares again' log
test "$(stat -c %h photos/mask.tif)" = 2
