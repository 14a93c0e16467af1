#!/bin/sh
# One watched folder is merged into another, with real tools and real times of creation.
set -eu
. "$(dirname "$0")/helpers.sh"

# Each file's data is its own path.
make_folders() {
  rm -rf photos loans
  mkdir -p photos/vases loans/coins
  for path in mask.tif vases/a.tif vases/b.tif vases/c.tif; do echo "$path" > "photos/$path"; done
  for name in w x y z; do echo "coins/$name.tif" > "loans/coins/$name.tif"; done
  "$PROGRAM" scan photos --budget 50G
  rm photos/vases/c.tif
  "$PROGRAM" scan photos 2> errors
  "$PROGRAM" scan loans
}

with_tar() { tar -C loans -c . | tar -C photos -x; }
describe_loans() { find loans -type f -exec cksum {} + | sort; }
has_status() { "$PROGRAM" status photos > out || true; grep -qF "$1" out; }

check_photos() {
  eventually has_status 'protected: 7 files'
  has_status 'of 50.0 GiB used'
  prints '1 file deleted from vases (12 B)' list photos 2> errors
  test "$(wc -l < out)" = 1
  prints 'restored vases/c.tif' restore photos 1
  for path in photos/*.tif photos/*/*.tif; do test "photos/$(cat "$path")" = "$path"; done
}

for merge in 'cp -r loans/. photos' 'cp -a loans/. photos' with_tar; do
  for how in scan watch; do
    make_folders
    describe_loans > before
    if [ "$how" = watch ]; then start_watcher; fi
    $merge
    if [ "$how" = scan ]; then "$PROGRAM" scan photos 2> errors; fi
    check_photos
    if [ "$how" = watch ]; then stop_watcher; fi
    test "$(stat -c %h photos/coins/w.tif)" = 2
    describe_loans | cmp - before
  done
done

# In a copy of the whole folder that no scan has seen, the store that came first is its own.
make_folders
mv photos original
cp -a original photos
sleep 0.1
cp -r loans/. photos
"$PROGRAM" scan photos 2> errors
check_photos
