// A folder's access control lists. If it has one, the group's part of its mode is only a mask, so
// the mode alone would give that group rights that it never had.
import bytes { Bytes }
import error
import io

// Its own ACL and the one that it hands down, as the kernel encodes them. An empty one is none.
pub data Pair { own: List<u8>, default: List<u8> }

pub type Acls =
  | unseen  // An older release recorded the folder.
  | unreadable
  | seen(Box<Pair>)

pub Acls is Bytes

const own_name = "system.posix_acl_access"
const default_name = "system.posix_acl_default"

pub fn read(folder: io.Folder) -> Pair {
  Pair { own: read_one(folder, own_name), default: read_one(folder, default_name) }
}

fn read_one(folder: io.Folder, name: Str) -> List<u8> {
  match FileInfo.get_attribute(folder.handle, name) {
    :ok(acl) => acl
    :failed(:missing | :unsupported) => []
    :failed(reason) => fail folder.error("", reason)
  }
}

// Gives a folder these ACLs, in place of any that it inherited. Its own comes last, since that sets
// its mode too.
pub fn give(folder: io.Folder, acls: Acls) {
  claim never uses files except [files.read, FileControl.set_attribute]
  claim before FileControl.set_attribute(handle, _, _) { identical(handle, folder.handle) }

  wanted = match acls {
    :unseen => return
    :unreadable => fail error.other("they could never be read")
    :seen(pair) => pair
  }

  found = read(folder)
  if found.default != wanted.default { set_one(folder, default_name, wanted.default) }
  if found.own != wanted.own { set_one(folder, own_name, wanted.own) }
}

fn set_one(folder: io.Folder, name: Str, acl: [u8]) {
  if FileControl.set_attribute(folder.handle, name, acl) is :failed(reason) {
    fail folder.error("", reason)
  }
}
