#!/bin/sh
# Photographs are replaced by another shoot's, with real tools and the kernel's own events.
set -eu
. "$(dirname "$0")/helpers.sh"

mkdir card
for day in 1 2; do
  echo card > "card/IMG_$day.tif"
  touch -d "2024-03-0$day" "card/IMG_$day.tif"
done

for folder in removed paused renamed late covered moved copied tagged saved nested; do
  mkdir -p "photos/$folder"
  for number in 1 2 3; do echo old > "photos/$folder/IMG_$number.tif"; done
  touch -d 2020-05-20 "photos/$folder"/*
done

mkdir photos/empty
start_watcher

kill -STOP "$watcher"
mv photos/late photos/old; cp -r card photos/late; rm -r photos/old
kill -CONT "$watcher"

rm -r photos/removed; cp -r card photos/removed
rm -r photos/paused; sleep 0.3; cp -r card photos/paused
mv photos/renamed photos/older; cp -r card photos/renamed; rm -r photos/older
cp -r card cover; rm photos/covered/*; mv -T cover photos/covered
cp -p card/IMG_1.tif .; mv IMG_1.tif photos/moved
rm photos/copied/IMG_1.tif; cp -p card/IMG_1.tif photos/copied
eventually prints '17 files deleted' show photos 1
prints 'no leftovers' leftovers photos

has_spare() { test "$(stat -c %h "$1")" = 2; }

# Returns once the watcher has seen the new version under its name.
save() {
  echo retouched > new
  mv new "$1"
  eventually has_spare "$1"
}

echo tagged > photos/tagged/new
touch -r photos/tagged/IMG_1.tif photos/tagged/new
mv photos/tagged/new photos/tagged/IMG_1.tif
save photos/saved/IMG_1.tif; mv -T photos/saved photos/empty

# The kernel reports only half of a move into a folder that isn't watched yet.
save photos/nested/IMG_1.tif
kill -STOP "$watcher"
mkdir photos/archive; mv photos/nested photos/archive
kill -CONT "$watcher"

stop_watcher
prints '17 files deleted' list photos
test "$(wc -l < out)" = 1
prints IMG_1.tif leftovers photos
test "$(wc -l < out)" = 3
