#!/bin/sh
# Saves and the deletions that look like them, with real tools and the kernel's own events.
set -eu
. "$(dirname "$0")/helpers.sh"

for folder in emptied linked saved cleared renamed archived; do
  mkdir -p "photos/$folder"
  echo old > "photos/$folder/IMG_1.tif"
  touch -d 2020-05-20 "photos/$folder/IMG_1.tif"
done

has_spare() { test "$(stat -c %h "$1")" = 2; }

# Returns once the watcher has looked in the new folder, so that it can follow a move there.
make_folder() {
  mkdir "$1"
  echo new > "$1/new"
  eventually has_spare "$1/new"
}

# save_through FOLDER PATH
save_through() {
  mv "$2" "$1/original"
  mv "$1/new" "$2"
  sleep 0.3
  rm -r "$1"
}

# A long settling time lets a slow machine finish each save. Stopping the watcher ends it.
mkdir photos/archive
start_watcher --settle 30s

make_folder photos/saved/.sb-1
save_through photos/saved/.sb-1 photos/saved/IMG_1.tif

: > photos/emptied/new; mv photos/emptied/new photos/emptied/IMG_1.tif
ln -sf nothing.tif photos/linked/IMG_1.tif
make_folder photos/old; mv photos/old/new photos; mv photos/cleared/* photos/old; rm -r photos/old
mv photos/renamed photos/older; mkdir photos/renamed; echo new > photos/renamed/IMG_1.tif
rm -r photos/older
echo new > photos/archive/new
save_through photos/archive photos/archived/IMG_1.tif

stop_watcher
prints saved/IMG_1.tif leftovers photos
test "$(wc -l < out)" = 1
prints '5 files deleted' show photos 1

# A file is listed under the last path that a look saw it with.
for path in emptied/IMG_1.tif linked/IMG_1.tif '(old|cleared)/IMG_1.tif' \
    '(older|renamed)/IMG_1.tif' '(archive/original|archived/IMG_1.tif)'; do
  grep -qE "deleted: $path" out
done
