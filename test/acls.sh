#!/bin/sh
# Folders come back with their own ACLs. Only a real disk hands them down, and ties them to modes.
set -eu
. "$(dirname "$0")/helpers.sh"

# set_acl PATH access|default ENTRY...: an entry is written as for setfacl, with its rights in octal.
set_acl() {
  python3 - "$@" << 'END'
import os, struct, sys
tags = {"u": (1, 2), "g": (4, 8), "m": (16, 16), "o": (32, 32)}
acl = struct.pack("<I", 2)
for kind, who, rights in (entry.split(":") for entry in sys.argv[3:]):
    acl += struct.pack("<HHi", tags[kind][who != ""], int(rights), int(who or -1))
os.setxattr(sys.argv[1], "system.posix_acl_" + sys.argv[2], acl)
END
}

describe() {
  python3 << 'END'
import os
for path in sorted(path for path, _, _ in os.walk("photos/vases")):
    found = os.stat(path)
    acls = [(name, os.getxattr(path, name).hex()) for name in sorted(os.listxattr(path))]
    print(path, found.st_uid, found.st_gid, oct(found.st_mode), acls)
END
}

mkdir -p photos/vases/plain photos/vases/sealed photos/vases/shared/empty
for folder in . plain sealed shared; do echo old > "photos/vases/$folder/a.tif"; done
if ! { chown -R 1001:2000 photos/vases && set_acl photos default u::7 g::5 g:3000:7 m::7 o::0; }; then
  echo "it takes root, Python and a disk that has ACLs" > "$SKIP_FILE"
  exit 0
fi

set_acl photos/vases access u::7 u:1002:7 g::0 m::7 o::0
set_acl photos/vases/sealed access u::5 g::0 g:4000:7 m::5 o::0
chmod 2770 photos/vases/plain
start_watcher

# These are set after the watcher has seen the folder.
set_acl photos/vases/shared default u::7 u:1003:5 g::0 m::5 o::0
set_acl photos/vases/shared/empty access u::7 u:1004:1 g::0 m::1 o::0
echo new > photos/mask.tif
eventually prints 'protected: 5 files' status photos

describe > before
rm -r photos/vases
eventually prints '4 files deleted from vases' list photos
prints 'restored vases/a.tif' restore photos 1
last_check='the comparison'
describe | diff before -
stop_watcher
