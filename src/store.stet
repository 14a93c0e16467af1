// The hidden folder that holds the spares. A spare is a hard link to a watched file, and its name
// is a number that stands for that file everywhere else.
import error
import file_details
import io
import system
import unix { Metadata }
import ./checksums
import ./homes { Home }
import ./names
import ./reserve { Saved }
import ./tree { Inode }
import ./watched { WatchedFolder }

pub type FileId = distinct Int

// The watched folder, and the folder that its store is in. They're usually the same.
pub data Location { folder: Path, store_in: Path }

pub type Store {
  pub readonly location: Location,
  pub readonly top: io.Folder,  // the watched folder
  hidden: io.Folder,
  pub readonly home: io.Folder,
  spares: io.Folder,
  own_home: Home,
  spares_path: Text,                     // from the hidden folder
  pub readonly own_folders: [Inode; 3],  // those three, whatever they come to be called
}

// Opens a folder's store, and makes it if there's none. It's private, since a spare can be reached
// without passing through the folders that guard the file's own name.
pub fn Store.create(location: Location) -> Store {
  claim never uses files except [
    files.read,
    io.Folder.open_to_edit,
    io.Folder.make_folders,
    io.Folder.lock,
    homes.make,
  ]
  claim before io.Folder.make_folders(folder, path) { path == ".safetynet" or is_hidden(folder) }
  claim before homes.make(folder, _) { is_hidden(folder) }

  top = io.Folder.open_to_read(location.folder)
  host = io.Folder.open_to_edit(location.store_in)
  if file_details.metadata_of(host).device != file_details.metadata_of(top).device {
    fail error.other("the store has to be on the same file system as {top.name}")
  }

  host.make_folders(tree.store_name, mode: 0o700)
  hidden = host.subfolder(tree.store_name)
  check_owner(hidden, host)
  if homes.find_own(hidden) is some(home) {
    hidden.make_folders(homes.spares_of(hidden, home), mode: 0o700)
  } else {
    _lock = lock_to_watch(hidden, top)
    if homes.find_own(hidden) is none { homes.make(hidden, encode_budget(first_budget)) }
  }

  Store.open(location)
}

spec fn is_hidden(folder: io.Folder) -> Bool {
  any io.Folder.subfolder(_, name) returned found {
    name == ".safetynet" and identical(found, folder)
  }
}

pub fn Store.open(location: Location) -> Store {
  claim if succeeds { is_hidden(result.hidden) }

  // Its home is the one that was found to be its own.
  claim if succeeds {
    homes.find_own returned some(result.own_home)
      and any io.Folder.subfolder(_, path) returned folder {
        identical(folder, result.home)
          and if result.own_home.path().is_empty() {
            path == ".safetynet"
          } else {
            path == ".safetynet/{result.own_home.path()}"
          }
      }
  }

  // Its spares are in that home's `spares`, unless it has none yet and they're still in the older
  // layout's.
  claim if succeeds {
    is_subfolder(result.hidden, result.spares_path, result.spares) and match result.own_home {
      :older => result.spares_path == "spares"
      :named(name) => result.spares_path == "{name}/spares"
        or (result.spares_path == "spares" and was_absent(result.hidden, "{name}/spares"))
    }
  }

  // Each is this user's, or belongs to the owner of the folder that the store is in.
  claim if succeeds {
    has_trusted_owner(result.hidden)
      and has_trusted_owner(result.home)
      and has_trusted_owner(result.spares)
  }

  top = io.Folder.open_to_edit(location.folder)
  host = io.Folder.open_to_edit(location.store_in)
  hidden = host.subfolder(tree.store_name) catch io.Error { reason: :missing, .. } {
    fail never_watched(top)
  }

  check_owner(hidden, host)
  own_home = homes.find_own(hidden) else fail never_watched(top)
  spares_path = homes.spares_of(hidden, own_home)
  (home, spares) = {
    (host.subfolder(names.join(tree.store_name, own_home.path())), hidden.subfolder(spares_path))
  } catch e {
    check_unmoved(hidden, own_home)
    fail e
  }

  check_owner(home, host)
  check_owner(spares, host)
  own_folders = [Inode.of_folder(hidden), Inode.of_folder(home), Inode.of_folder(spares)]
  Store { location, top, hidden, home, spares, own_home, spares_path, own_folders }
}

spec fn is_subfolder(parent: io.Folder, path: Str, folder: io.Folder) -> Bool {
  any io.Folder.subfolder(asked, name) returned found {
    identical(asked, parent) and name == path and identical(found, folder)
  }
}

spec fn was_absent(parent: io.Folder, path: Str) -> Bool {
  any io.Folder.exists(asked, name) returned false { identical(asked, parent) and name == path }
}

fn check_unmoved(hidden: io.Folder, own_home: Home) {
  if homes.find_own(hidden) != own_home {
    fail error.other("another run has just moved the store's files, so try again")
  }
}

fn never_watched(top: io.Folder) -> error.Error {
  error.other("{top.name} has never been watched, or its store is elsewhere")
}

// Moves the store to a home of its own, if it has none. It then has to be opened again. The caller
// has to have the lock for watching.
pub fn Store.move_home(self) {
  claim never uses files except [files.read, homes.move, Store.lock_spares]
  claim before homes.move(folder, _) { identical(folder, @hidden) and Store.lock_spares returned _ }

  if not homes.needs_move(@hidden, @own_home) { return }
  _lock = @lock_spares(wait: 10s)
  homes.move(@hidden, @own_home)
}

// Anyone who can write to a shared folder could plant a store there, and then read the spares.
fn check_owner(folder: io.Folder, host: io.Folder) {
  owner = owner_of(folder)
  if owner != Process.user() and owner != owner_of(host) {
    fail error.other("{folder.name} belongs to another user")
  }
}

spec fn has_trusted_owner(folder: io.Folder) -> Bool {
  any owner_of(asked) returned owner {
    identical(asked, folder) and (Process.user returned owner or is_owner_of_host(owner))
  }
}

spec fn is_owner_of_host(user: Int) -> Bool {
  any io.Folder.subfolder(host, name) returned _ {
    name == ".safetynet"
      and any owner_of(asked) returned owner { identical(asked, host) and owner == user }
  }
}

fn owner_of(folder: io.Folder) -> Int { file_details.metadata_of(folder).user }

// Disarms the stores that were copied in with other folders. One is set aside only once it has been
// unchanged for `quiet`, since that would break a copy that's under way.
pub fn Store.disarm_copies(self, quiet: Duration) {
  claim never uses files except [files.read, homes.unlink_copy, homes.set_aside]
  claim before homes.unlink_copy(folder, home) { identical(folder, @hidden) and home != @own_home }

  claim before homes.set_aside(folder, home) { identical(folder, @hidden) and home != @own_home }

  for home in homes.copies(@hidden, @own_home) {
    changed = homes.unlink_copy(@hidden, home)
    if (Clock.now() - changed).abs() < quiet { continue }
    place = @hidden.name_of(homes.set_aside(@hidden, home))
    Log.line("another folder's store was copied here, and can be removed. It's now {place}")
  }
}

pub const others_rights = 0o077

// Takes back what a `chmod -R` of the watched folder has given to other users.
pub fn Store.keep_private(self) {
  claim never uses files except [files.read, file_details.set_metadata]
  claim before file_details.set_metadata<io.Folder>(folder, path) {
    (identical(folder, @hidden) or identical(folder, @home) or identical(folder, @spares))
      and path == ""
  }

  close_to_others(@hidden)
  close_to_others(@home)
  close_to_others(@spares)
}

fn close_to_others(folder: io.Folder) {
  mode = file_details.metadata_of(folder).mode
  if (mode & others_rights) != 0 {
    file_details.set_metadata(folder, mode: mode & ~others_rights)
  }
}

pub fn Store.watched_folder(self) -> WatchedFolder {
  path = if is_at(@top, @location.store_in) {
    ""
  } else {
    watched.path_between(io.real_path(@location.store_in), io.real_path(@location.folder))
  }

  WatchedFolder { path, inode: Inode.of_folder(@top).number }
}

// Whether the folders that are open are still the ones that their paths lead to.
pub fn Store.is_in_place(self) -> Bool {
  is_at(@top, @location.folder)
    and is_at(@hidden, "{@location.store_in}/{tree.store_name}")
    and file_details.metadata_in(@hidden, @spares_path) is some(named)
    and Inode.of(named) == Inode.of_folder(@spares)
}

fn is_at(folder: io.Folder, path: Path) -> Bool {
  io.stat(path) is some(named) and folder.stat() is some(opened) and named.is_same_file(opened)
}

pub fn Store.free_bytes(self) -> Int {
  match FileInfo.disk_space(@location.store_in) {
    :ok(space) => space.available
    :failed(reason) => fail io.error(@location.store_in, reason)
  }
}

fn spare_name(id: FileId) -> Text { "{Int(id)}" }

pub fn Store.spare_ids(self) -> List<FileId> {
  @spares.list_names().filter_map(name => {
    id = FileId(try name.to_int())
    if spare_name(id) == name { id } else { none }
  })
}

pub fn Store.spare(self, id: FileId) -> Metadata? {
  file_details.metadata_in(@spares, spare_name(id))
}

// Makes a spare for whatever file has this path at that instant.
pub fn Store.add_spare(self, id: FileId, path: Str) {
  claim never uses files except [files.read, FileControl.link_in]
  claim before FileControl.link_in(_, _, target, _) { identical(target, @spares.handle) }

  @top.with_parent(path, (folder, name) => link(folder, name, @spares, spare_name(id)))
}

// Gives a held file another name in the watched folder. Returns false if that name is taken.
pub fn Store.add_name(self, id: FileId, path: Str) -> Bool {
  claim if succeeds and result { FileControl.link_in returned :done }

  @top.with_parent(path, (folder, name) => {
    link(@spares, spare_name(id), folder, name) catch :exists { return false }
    true
  })
}

// Makes a folder in the watched one. Returns false if that name is taken.
pub fn Store.add_folder(self, path: Str, access: system.FolderAccess) -> Bool {
  @top.with_parent(path, (folder, name) => {
    match Fs.mkdir(folder.handle.entry(system.raw_name_bytes(name)), access) {
      :done => true
      :failed(:exists) => false
      :failed(reason) => fail reason
    }
  })
}

pub fn Store.remove_spare(self, id: FileId) {
  claim never uses files except [io.Folder.remove]
  claim before io.Folder.remove(folder, name) { identical(folder, @spares) and name == "{Int(id)}" }
  claim if succeeds { io.Folder.remove returned _ }

  @spares.remove(spare_name(id), durable: false)
}

pub data Damaged { file: Saved, path: Text }

pub Damaged is Shown {
  fn text(self) -> LogLine {
    match @file {
      :ledger => "the store's ledger is damaged. Move it away and scan, to get deleted files without their names. It's {@path}"
      :dismissals => "the store's file `dismissed` is damaged. Move it away, and dismiss again if need be. It's {@path}"
    }
  }
}

// The file may join the reserve while it's being read, so it's damaged only if it stays the same.
pub fn Store.read_saved<T: Owned>(self, saved: Saved, parse: fn([u8]) -> T?) -> T? {
  var rejected: List<u8>? = none
  loop {
    found = some(@home.read(saved.file_name)) catch io.Error { reason: :missing, .. } { none }
    if @own_home is :older { check_unmoved(@hidden, @own_home) }  // A move takes its files away.
    file = try found
    if reserve.contents_of(file) is some(contents) and parse(contents) is some(parsed) {
      return parsed
    }

    if rejected == file {
      fail Damaged { file: saved, path: @home.name_of(saved.file_name) }
    }

    rejected = file
  }
}

// Returns none if there's no ledger.
pub fn Store.read_ledger<T: Owned>(self, decode: fn([u8]) -> T?) -> T? {
  @read_saved(:ledger, saved => decode(try checksums.strip(saved)))
}

pub fn Store.ledger_saved_at(self) -> Moment? { (try @home.stat("ledger")).modified.moment() }

// The spares are synced first, so that the ledger never tells of one that a power cut has lost.
pub fn Store.save_ledger(self, contents: [u8]) {
  claim never uses files except [io.Folder.sync, io.Folder.save, reserve.save, reserve.release]
  claim before io.Folder.save(folder, name, _, _, durable) {
    identical(folder, @home) and name == "ledger" and durable
  }

  claim before reserve.save(folder, saved, _) { identical(folder, @home) and saved is :ledger }
  claim before reserve.release(folder, saved) { identical(folder, @home) and saved is :ledger }
  claim before io.Folder.save { @has_synced_spares() }
  claim before reserve.save { @has_synced_spares() }

  // This opens it afresh. A handle that has failed one sync fails them all.
  @hidden.sync(@spares_path)
  ledger = checksums.add(contents)
  @home.save("ledger", ledger) catch io.Error { reason: :full, .. } {
    reserve.save(@home, :ledger, ledger) catch _ {
      // It may be too small, or the file system may not write in place. Its space may still do.
      reserve.release(@home, :ledger)
      @home.save("ledger", ledger)
    }
  }
}

spec fn Store.has_synced_spares(self) -> Bool {
  any io.Folder.sync(folder, path) returned _ {
    identical(folder, @hidden) and path == @spares_path
  }
}

pub const first_budget = 10 << 30

fn encode_budget(bytes: Size) -> List<u8> { checksums.add(u64(bytes).be_bytes()) }

// The budget has a file of its own, to outlast the ledger. Returns none if that's lost or damaged.
pub fn Store.read_budget(self) -> Size? {
  saved = @home.read(homes.budget_file) catch io.Error { reason: :missing, .. } { return none }
  Size.of(try (try checksums.strip(saved)).be64(0))
}

// With none, it removes the file, which takes no room. An older store can't keep one safe.
pub fn Store.save_budget(self, budget: Size?) {
  claim never uses files except [files.read, io.Folder.save, io.Folder.remove]
  claim before io.Folder.save(folder, name, _, _, _) {
    identical(folder, @home) and name == "budget"
  }

  claim before io.Folder.remove(folder, name) { identical(folder, @home) and name == "budget" }

  if @own_home is :older or @read_budget() == budget { return }
  match budget {
    some(bytes) => @home.save(homes.budget_file, encode_budget(bytes))
    none => @home.remove(homes.budget_file)
  }
}

// Sets room aside, so that a ledger and a file of dismissals of these sizes can be saved once the
// disk is full.
pub fn Store.keep_reserve(self, ledger_bytes: Size, dismissals_bytes: Size) {
  claim never uses files except [files.read, reserve.keep, Store.lock_spares]
  claim before reserve.keep(folder, _, _) { identical(folder, @home) }

  reserve.keep(@home, :ledger, checksums.size + ledger_bytes)
  if reserve.is_enough(@home, :dismissals, dismissals_bytes) { return }

  // Another run may be writing to these files, and then they're left for next time.
  _lock = @lock_spares(wait: 0s) catch io.Error { reason: :busy, .. } { return }
  reserve.keep(@home, :dismissals, dismissals_bytes)
}

// Only the holder of this lock adds spares or saves the ledger. It waits a moment, in case
// `is_watched` is trying the lock.
pub fn Store.lock_for_watching(self) -> io.Lock { lock_to_watch(@hidden, @top) }

fn lock_to_watch(hidden: io.Folder, top: io.Folder) -> io.Lock {
  hidden.lock(wait: 1s) catch io.Error { reason: :busy, .. } {
    fail error.other("{top.name} is already being watched")
  }
}

// Keeps other runs from restoring, dismissing or dropping files, so that a survey stays true.
pub fn Store.lock_spares(self, wait: Duration = forever) -> io.Lock { @spares.lock(wait) }

pub fn Store.is_watched(self) -> Bool {
  _lock = @hidden.lock(wait: 0s, shared: true) catch io.Error { reason: :busy, .. } { return true }
  false
}

// Tells other runs whether the watcher has failed to record changes. It's said by a lock, which
// takes no write and ends with the watcher. A lock on a byte is apart from the folder's own.
pub fn Store.set_behind(self, is_behind: Bool) {
  claim never uses files except [Disk.lock]
  claim if is_behind { Disk.lock(mode: :shared) called }

  outcome = Disk.lock(@hidden.handle, 0, 1, if is_behind { :shared } else { :unlock })
  if outcome is :failed(reason) { fail @hidden.error("", reason) }
}

pub fn Store.is_behind(self) -> Bool {
  claim if succeeds and not result {
    Disk.is_locked returned :unlocked or Disk.is_locked returned :failed(:unsupported)
  }

  match Disk.is_locked(@hidden.handle, 0, 1) {
    :locked => true
    :unlocked | :failed(:unsupported) => false
    :failed(reason) => fail @hidden.error("", reason)
  }
}

// The system refuses, with `exists`, if anything has the new name.
fn link(from: io.Folder, name: Str, to: io.Folder, new_name: Str) {
  outcome = FileControl.link_in(
    from.handle,
    system.raw_name_bytes(name),
    to.handle,
    system.raw_name_bytes(new_name),
  )
  if outcome is :failed(reason) { fail reason }
}
