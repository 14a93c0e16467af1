#!/bin/sh
# Tries the built program, $PROGRAM, on a real disk. It runs in an empty folder.
set -eu

mkdir photos
echo mask > photos/mask.tif
ln -s /nowhere photos/shortcut
mkfifo photos/pipe
"$PROGRAM" scan photos
test "$(stat -c %h photos/mask.tif photos/shortcut photos/pipe | tr -d '\n')" = 221
