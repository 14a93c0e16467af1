#!/bin/sh
# A shared folder, whose files belong to several people. The program runs as root throughout.
set -eu
. "$(dirname "$0")/helpers.sh"

mkdir -p photos/shared/ann/drafts photos/shared/bo photos/shared/inbox photos/shared/sealed
if ! chown 1001:50 photos 2> /dev/null; then
  echo "only root can give files to other users" > "$SKIP_FILE"
  exit 0
fi

# own OWNER MODE PATH
own() {
  test -e "photos/shared/$3" || echo picture > "photos/shared/$3"
  chown "$1" "photos/shared/$3"
  chmod "$2" "photos/shared/$3"
}

own 1001:50 600 ann/private.tif
own 1002:60 444 bo/final.tif
own 1003:50 664 inbox/new.tif
own 1002:50 440 sealed/loan.tif
own 1001:1001 700 ann/drafts
own 1001:50 750 ann
own 1002:60 2770 bo
own 0:0 1777 inbox
own 1002:50 550 sealed
own 1003:50 2775 .
ln -s bo/final.tif photos/shared/latest
chown -h 1002:60 photos/shared/latest
chmod 2775 photos

describe() {
  find photos/shared \( -type d -printf '%p %U:%G %m\n' \) -o -printf '%p %U:%G %m %i %T@\n' | sort
}

describe > before
umask 0
start_watcher
describe | cmp - before

# The store is root's alone, though the folder is someone else's and hands down its group.
for folder in photos/.safetynet photos/.safetynet/store-* photos/.safetynet/store-*/spares; do
  test "$(stat -c '%u %a' "$folder")" = '0 2700'
done

rm -r photos/shared
eventually prints '5 files deleted from shared' list photos
umask 077
prints 'restored shared/sealed/loan.tif' restore photos 1
describe | cmp - before
stop_watcher

# A store that one of the staff planted gets no spares.
mkdir -p planted/.safetynet
echo picture > planted/private.tif
chown 1002 planted/.safetynet
if "$PROGRAM" scan planted 2> out; then exit 1; fi
grep -q 'belongs to another user' out
test "$(stat -c %h planted/private.tif)" = 1
