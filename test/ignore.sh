#!/bin/sh
# Ignoring litter, with the kernel's own events and real tools' temporary files.
set -eu
. "$(dirname "$0")/helpers.sh"

has_spares() { test "$(ls photos/.safetynet/store-*/spares | wc -l)" = "$1"; }
is_held() { test "$(stat -c %h "$1")" = 2; }

mkdir -p photos/vases/empty photos/vases/old-journal photos/Previews.lrdata/a
for name in mask.tif vases/IMG_1.tif vases/IMG_2.tif vases/.DS_Store vases/Thumbs.db; do
  echo data > "photos/$name"
done
seq -f photos/Previews.lrdata/a/%g.jpg 3000 | while read -r path; do : > "$path"; done
"$PROGRAM" scan photos
has_spares 3005

start_watcher --budget 8K --ignore .ds_store --ignore Thumbs.db --ignore '*-journal' \
  --ignore /Previews.lrdata/
has_spares 3
prints 'protected: 3 files' status photos
test "$(sed -n '6p;9p' out | tr '\n' ,)" = 'ignoring: .ds_store,ignoring: /Previews.lrdata/,'

# The watcher holds some of sed's temporary files, and each of these.
for round in $(seq 200); do sed -i s/a/b/ photos/vases/Thumbs.db; done
for round in 1 2 3; do
  echo "$round" > photos/new
  eventually is_held photos/new
  mv photos/new photos/Previews.lrdata/a/1.jpg
done
eventually has_spares 3
prints 'no incidents' list photos
prints 'no leftovers' leftovers photos

rm -r photos/vases
eventually prints '2 files deleted from vases (10 B)' list photos
rm -r photos/Previews.lrdata
stop_watcher
test "$("$PROGRAM" list photos 2> /dev/null | sed 's/.*  //')" = '2 files deleted from vases (10 B)'
prints 'restored vases/IMG_2.tif' restore photos 1
test "$(LC_ALL=C ls -A photos/vases | tr '\n' ,)" = IMG_1.tif,IMG_2.tif,empty,

# Photographs stay held under ignored names, even one that no event has told of.
mkdir photos/incoming
echo data > photos/incoming/n.tif
touch -d 2020-01-01 photos/incoming/n.tif
start_watcher --ignore /incoming --ignore '*Previews.lrdata' --budget 1M --gap 1h
ln photos/incoming/n.tif photos/vases/n.tif
eventually prints 'protected: 4 files' status photos
rm photos/vases/n.tif
mv photos/vases 'photos/Cat Previews.lrdata'
sleep 3
prints 'no incidents' list photos
rm -r photos/incoming 'photos/Cat Previews.lrdata'
eventually prints '3 files deleted from vases (15 B)' list photos
stop_watcher
