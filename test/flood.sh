#!/bin/sh
# More changes than the kernel's queue of events holds, which is usually 16,384.
set -eu
. "$(dirname "$0")/helpers.sh"

mkdir -p photos/all
start_watcher

kill -STOP "$watcher"
seq -f photos/all/%g.tif 20000 | while read -r path; do : > "$path"; done
kill -CONT "$watcher"
eventually prints 'protected: 20,000 files' status photos

kill -STOP "$watcher"
rm -r photos/all
kill -CONT "$watcher"
eventually prints '20,000 files deleted from all' list photos

prints 'restored all/20000.tif' restore photos 1
test "$(ls photos/all | wc -l)" = 20000
eventually prints 'protected: 20,000 files' status photos

# A watcher that's told to stop with events unread still records the whole incident.
kill -STOP "$watcher"
rm -r photos/all
kill -CONT "$watcher"
stop_watcher
prints '20,000 files deleted from all' show photos 2

# A folder that comes back has still lost all its files, though the event of its removal was lost.
prints 'restored all/20000.tif' restore photos 2
start_watcher --gap 1ms
kill -STOP "$watcher"
rm -r photos/all
mkdir photos/all
touch photos/all/1.tif photos/all/20000.tif
kill -CONT "$watcher"
eventually prints '20,000 files deleted from all' show photos 3
stop_watcher
