#!/bin/sh
# Scripts rename and save faster than the watcher looks, with the kernel's own events.
set -eu
. "$(dirname "$0")/helpers.sh"

if [ "$(stat -c %W .)" = 0 ]; then
  echo "this file system doesn't say when a folder was made" > "$SKIP_FILE"
  exit 0
fi

for folder in files before after clash swapped/raw; do
  mkdir -p "photos/$folder"
  for number in 1 2; do
    echo old > "photos/$folder/IMG_$number.tif"
    touch -d "2020-05-0$number" "photos/$folder/IMG_$number.tif"
  done
done

start_watcher
kill -STOP "$watcher"
(
  cd photos
  for number in 1 2; do
    mv "files/IMG_$number.tif" "files/$number.tif"; sed -i s/old/new/ "files/$number.tif"
  done
  sed -i s/old/new/ before/*; mv before 'saved first'
  mv after 'renamed first'; sed -i s/old/new/ 'renamed first'/*

  # These two do destroy photographs.
  for number in 1 2; do
    mv "clash/IMG_$number.tif" clash/vase.tif; sed -i s/old/new/ clash/vase.tif
  done
  mv swapped pots; rm -r pots/raw; cp -r 'saved first' pots/raw
)
kill -CONT "$watcher"

eventually prints 'files deleted' show photos 1
stop_watcher
prints 'files deleted' show photos 1
tail -n +2 out > deleted
diff - deleted << END
  deleted: clash/IMG_1.tif (4 B)
  deleted: swapped/raw/IMG_1.tif (4 B)
  deleted: swapped/raw/IMG_2.tif (4 B)
END
prints clash/vase.tif leftovers photos
test "$(wc -l < out)" = 7
