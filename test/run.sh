#!/bin/sh
# A day at the museum, with real tools and awkward names.
set -eu
. "$(dirname "$0")/helpers.sh"

describe_vases() {
  find photos/vases \( -type d -printf '%p %m\n' \) -o -printf '%p %i %l\n' | sort
}

mkdir -p 'photos/vases/to do'
echo mask > photos/mask.txt
echo urn > photos/urn.tif
(
  cd photos/vases
  chmod 750 .
  for name in front.tif "$(printf 'caf\351.tif')" "$(printf 'two\nlines')" "$(printf '%0255d' 0)"; do
    echo vase > "$name"
  done
  ln -s /nowhere shortcut
)
describe_vases > before
start_watcher

# A save and a move aren't incidents.
sed -i s/mask/retouched/ photos/mask.txt
mv photos/urn.tif photos/amphora.tif
eventually prints mask.txt leftovers photos
prints 'no incidents' list photos

# A deleted tree comes back as the very same files, even if the watcher is killed.
rm -r photos/vases
kill -KILL "$watcher"
wait "$watcher" || true
start_watcher
eventually prints '5 files deleted from vases' show photos 1
test "$(wc -l < out)" = 6
prints 'restored vases/front.tif' restore photos 1
describe_vases | cmp - before

# The leftover is dropped to make room for a deletion, which is restored beside a newer file.
stop_watcher
head -c 1048576 /dev/urandom | tee expected > photos/large.tif
start_watcher --budget "$(du -B1 photos/large.tif | cut -f1)B"
rm photos/large.tif
eventually prints '1 file deleted' list photos
prints 'no leftovers' leftovers photos
echo newer > photos/large.tif
prints 'as large (restored).tif' restore photos 2
cmp expected 'photos/large (restored).tif'
test "$(cat photos/large.tif)" = newer
stop_watcher
