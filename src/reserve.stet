// Room for a saved file, which is set aside in the store before the disk fills. It's never given
// back to be used, since another program would take it. The new version is written into one of its
// files, which then trades names with the old version.
import file_details
import io

// The first version to be traded may be too small to hold the next, so each takes two files. Their
// sizes are rounded up to the step, so that they seldom have to grow.
pub table Saved | file_name: Str | first: Str  | second: Str | step: Int {
  ledger        | "ledger"       | "reserve.1" | "reserve.2" | 64 << 10
  dismissals    | "dismissed"    | "reserve.3" | "reserve.4" | 4 << 10
}

fn Saved.file_bytes(self, contents_bytes: Size) -> Int {
  (header_bytes + contents_bytes).round_up(@step)
}

pub fn is_enough(home: io.Folder, saved: Saved, contents_bytes: Size) -> Bool {
  min(room_in(home, saved.first), room_in(home, saved.second)) >= saved.file_bytes(contents_bytes)
}

// Makes each file large enough for contents of this size. It takes only space that's free.
pub fn keep(home: io.Folder, saved: Saved, contents_bytes: Size) {
  claim never uses files except [files.read, open, Disk.reserve, io.File.sync, io.Folder.remove]
  claim before open(folder, name) { is_own(home, saved, folder, name) }
  claim before io.Folder.remove(folder, name) { is_own(home, saved, folder, name) }

  bytes = saved.file_bytes(contents_bytes)
  for name in [saved.first, saved.second] {
    lacking = bytes - room_in(home, name)
    if lacking <= 0 { continue }

    // An attempt that fails may keep all the space that there was.
    if Disk.free_space(home.handle) is :ok(free) and free < lacking { fail home.error(name, :full) }
    file = open(home, name)
    if Disk.reserve(file.handle, 0, bytes) is :failed(reason) { fail file.error(reason) }
    sync_or_remove(home, name, file)
  }
}

fn sync_or_remove(home: io.Folder, name: Str, file: io.File) {
  file.sync() catch e {
    home.remove(name, durable: false)  // Its blocks can't be trusted now.
    fail e
  }
}

// Saves a file, without taking any space if the reserve is large enough.
pub fn save(home: io.Folder, saved: Saved, contents: [u8]) {
  claim never uses files except [
    files.read,
    open,
    io.File.write_at,
    io.File.sync,
    io.Folder.swap,
    io.Folder.rename,
    io.Folder.remove,
  ]
  claim before io.Folder.remove(folder, name) { is_own(home, saved, folder, name) }
  claim before open(folder, name) { is_own(home, saved, folder, name) }

  // The saved file's name only goes to a file of the reserve that has been written and then synced.
  claim before io.Folder.swap(folder, from, to) {
    is_own(home, saved, folder, from) and to == saved.file_name and io.File.sync returned _
  }

  claim before io.Folder.rename(folder, from, to) {
    is_own(home, saved, folder, from) and to == saved.file_name and io.File.sync returned _
  }

  claim before io.File.write_at { io.File.sync never called }

  (first, second) = (saved.first, saved.second)
  name = if room_in(home, first) >= room_in(home, second) { first } else { second }
  file = open(home, name)
  file.write_at(0, concat([marker, u64(contents.size).be_bytes(), contents]))
  sync_or_remove(home, name, file)
  is_traded = home.swap(name, saved.file_name) catch io.Error { reason: :missing, .. } { false }
  if not is_traded { home.rename(name, saved.file_name) }
}

pub fn release(home: io.Folder, saved: Saved) {
  claim never uses files except [io.Folder.remove]
  claim before io.Folder.remove(folder, name) { is_own(home, saved, folder, name) }

  for name in [saved.first, saved.second] { home.remove(name, durable: false) }
}

// Contents that don't fill their file begin with this, and then their size.
const marker = "reserved"
pub const header_bytes = 16

// Returns what was saved in a file, in either way, or none if the file is too short.
pub fn contents_of(file: [u8]) -> [u8]? {
  rest = file.strip_prefix(marker) else return file
  size = try Size.of(try rest.be64(0))
  file.slice(header_bytes, header_bytes + size)
}

// A file with a second name, as in a `cp -al` snapshot, isn't the store's to write to.
fn room_in(home: io.Folder, name: Str) -> Int {
  details = file_details.metadata_in(home, name) else return 0
  if details.links > 1 { 0 } else { min(details.size, details.blocks * 512) }
}

fn open(home: io.Folder, name: Str) -> io.File {
  claim never uses files except [
    files.read,
    io.Folder.remove,
    io.Folder.sync,
    io.Folder.open_to_write,
  ]
  claim before io.Folder.remove(folder, path) { identical(folder, home) and path == name }
  claim before io.Folder.open_to_write(folder, path) { identical(folder, home) and path == name }

  // Until the last trade is synced, a power cut could make this file the saved one again.
  claim before io.Folder.open_to_write { io.Folder.sync returned _ }

  if room_in(home, name) == 0 { home.remove(name, durable: false) }
  home.sync()
  home.open_to_write(name)
}

spec fn is_own(home: io.Folder, saved: Saved, folder: io.Folder, name: Str) -> Bool {
  identical(folder, home) and match saved {
    :ledger => name == "reserve.1" or name == "reserve.2"
    :dismissals => name == "reserve.3" or name == "reserve.4"
  }
}
