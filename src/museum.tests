// A model of the watched folder, which knows what each of the staff's actions meant. It uses none
// of the program's code. A file's number is also its size, which is how it's told in what's
// printed.
import server/scenarios { wait }
import ./staff

pub table Folder | prefix: Str {
  top            | ""
  vases          | "vases/"
  raw            | "vases/raw/"
  pots           | "pots/"
}

pub type Name = a | b
pub data Place { folder: Folder, name: Name }

fn Place.path(self) -> Text { "{@folder.prefix}{@name.name}.tif" }

// Chooses one of the names that are in use.
pub type Pick = Int where 0 <= it < 4

pub type Style = rename_over | keep_date | remove_first | set_aside

pub type Action =
  | nothing
  | save(Pick, Style)
  | create(Place)
  | move(Pick, Place)
  | link(Pick, Place)
  | remove(Pick)
  | replace_from_card(Pick)
  | rename_folder
  | remove_folder(Folder)
  | replace_folder(Folder)

// What desktops and catalogs do, in a folder that's watched with `litter_options`.
pub type Chore =
  | write_thumbnails(Folder)
  | save_thumbnails(Folder)  // by way of a name that isn't ignored
  | remove_thumbnails(Folder)
  | link_to_previews(Folder)  // a second name for that folder's thumbnails
  | move_to_previews(Pick)
  | clear_previews

pub const litter_options = "--ignore thumbs.DB --ignore /previews/"

pub fn is_litter(path: Str) -> Bool { path.starts_with("previews/") or path.ends_with("Thumbs.db") }

// How a file lost a name.
pub type Cause = saved_over(new_version: Int) | displaced(newcomer: Int) | removed | with_folder

// What has happened since the watcher last had time to settle.
pub data Recent {
  losses: Map<Int, Cause> = Map(),  // the files that have lost their last name
  vacated: List<(Text, Int)> = [],  // every name that was lost, and by which file
  shadowed: Set<Int> = Set(),  // Something that may pass for a save took one of these files' names.
  renamed: Set<Int> = Set(),  // the files that gained a name, or lost one of several
  covered: Set<Int> = Set(),  // the files whose lost name an existing file was given
  uprooted: Set<Int> = Set(),  // the files that lost a name with its folder
  // the files that were themselves moved into what may be a new folder
  set_aside: Set<Int> = Set(),
  discarded: Set<Int> = Set(),  // the newly written files that were moved to an ignored path
  temporary: Set<Int> = Set(),  // litter that was written under a name that isn't ignored
}

pub data Museum {
  names: Map<Text, Int> = Map(),
  dates: Map<Int, Moment> = Map(),
  folders: Map<Folder, Moment> = Map(),  // when each that's there now was first noticed
  recent: Recent = Recent {},
}

pub fn Museum.new() -> Museum {
  var museum = Museum {}
  for path in ["vases/a.tif", "vases/b.tif", "a.tif", "vases/raw/a.tif"] {
    file = museum.new_photograph()
    staff.copy_in(path, contents(file), museum.dates[file])
    museum.names[path] = file
  }

  for folder in [Folder.top, :vases, :raw] { museum.folders[folder] = Moment.epoch() }
  museum
}

pub fn contents(file: Int) -> Text { "x".repeat(file) }

fn Museum.new_file(edit self) -> Int {
  file = @dates.size + 1
  @dates[file] = Clock.now()
  file
}

fn Museum.new_photograph(edit self) -> Int {
  file = @new_file()
  @dates[file] = Moment.from_seconds(1_600_000_000) + 24h * file
  file
}

fn Museum.path(self, pick: Pick) -> Text? {
  if @names.is_empty() { none } else { @names.keys().sorted()[pick % @names.size] }
}

// Does nothing if the action doesn't apply.
pub fn Museum.act(edit self, action: Action) {
  @notice_folders()
  match action {
    :nothing => {}
    :save(pick, style) => @save(@path(pick) else return, style)
    :create(place) => if not @names.has(place.path()) { @create(place.path()) }
    :move(pick, place) => @move(@path(pick) else return, place)
    :link(pick, place) => @link(@path(pick) else return, place.path())
    :remove(pick) => {
      path = @path(pick) else return
      staff.remove(path)
      @vacate(path, :removed)
    }
    :replace_from_card(pick) => {
      path = @path(pick) else return
      file = @new_photograph()
      staff.move_in(path, contents(file), @dates[file])
      @put(path, file, :displaced(file))
    }
    :rename_folder => @rename_folder()
    :remove_folder(folder) => _ = @remove_folder(folder)
    :replace_folder(folder) => for path in @remove_folder(folder) {
      if not path.contains("restored") { @create(path) }  // No camera gives such a name.
    }
  }
}

// Does nothing if the chore doesn't apply.
pub fn Museum.do_chore(edit self, chore: Chore) {
  @notice_folders()
  match chore {
    :write_thumbnails(folder) => {
      if folder.has_thumbnails() { staff.remove(folder.thumbnails()) }
      staff.create(folder.thumbnails(), contents(@new_file()))
    }
    :save_thumbnails(folder) => {
      file = @new_file()
      staff.create("{folder.prefix}new", contents(file))
      wait(50ms)
      staff.move("{folder.prefix}new", folder.thumbnails())
      @recent.temporary.add(file)
    }
    :remove_thumbnails(folder) => if folder.has_thumbnails() { staff.remove(folder.thumbnails()) }
    :link_to_previews(folder) => if folder.has_thumbnails() {
      staff.make_folders_for("previews/")
      staff.link(folder.thumbnails(), "previews/{@new_file()}")
    }
    :move_to_previews(pick) => {
      path = @path(pick) else return
      file = @names[path]
      if @names.count((_, other) => other == file) > 1 { return }
      staff.make_folders_for("previews/")
      staff.move(path, "previews/{file}")
      @vacate(path, :removed)
      if Clock.now() - @dates[file] < 65s { @recent.discarded.add(file) }
    }
    :clear_previews => staff.remove("previews")
  }
}

// Counts the spare too.
pub fn names_in_previews(file: Int) -> Int? { staff.name_count("previews/{file}") }

fn Folder.thumbnails(self) -> Text { "{@prefix}Thumbs.db" }

fn Folder.has_thumbnails(self) -> Bool { staff.name_count(@thumbnails()) is not none }

fn Museum.notice_folders(edit self) {
  for folder in [Folder.vases, :raw, :pots] {
    if staff.name_count(folder.prefix.trim_suffix("/")) is none {
      _ = @folders.swap_remove(folder)
    } else {
      _ = @folders.get_or_insert(folder, Clock.now())
    }
  }
}

fn Museum.save(edit self, path: Text, style: Style) {
  (original, file) = (@names[path], @new_file())
  temporary = "{path}.{file}"
  match style {
    :rename_over | :keep_date => {
      staff.create(temporary, contents(file))
      if style is :keep_date {
        @dates[file] = staff.date(path)
        staff.set_date(temporary, @dates[file])
      }

      staff.move(temporary, path)
    }
    :remove_first => {
      staff.remove(path)
      staff.create(path, contents(file))
    }
    :set_aside => {
      staff.move(path, temporary)
      staff.create(path, contents(file))
      wait(50ms)
      staff.remove(temporary)
    }
  }

  @put(path, file, :saved_over(file))
}

fn Museum.create(edit self, path: Text) {
  file = @new_file()
  staff.create(path, contents(file))
  @put(path, file, :displaced(file))
}

fn Museum.move(edit self, path: Text, place: Place) {
  (file, new_path) = (@names[path], place.path())
  if @names.get(new_path) == file { return }
  if Clock.now() - (@folders.get(place.folder) else Clock.now()) < 65s {
    @recent.set_aside.add(file)
  }

  staff.make_folders_for(new_path)
  staff.move(path, new_path)
  @add_name(new_path, file)
  @vacate(path, :removed)
}

fn Museum.link(edit self, path: Text, new_path: Text) {
  if @names.has(new_path) { return }
  staff.make_folders_for(new_path)
  staff.link(path, new_path)
  @add_name(new_path, @names[path])
}

fn Museum.rename_folder(edit self) {
  (name, new_name) = match (staff.name_count("vases"), staff.name_count("pots")) {
    (some(_), none) => ("vases", "pots")
    (none, some(_)) => ("pots", "vases")
    else => return
  }

  staff.move(name, new_name)
  @notice_folders()
  for path in @names.keys() {
    rest = path.strip_prefix(name) else continue
    @add_name("{new_name}{rest}", @names[path])
    @vacate(path, :removed)
  }
}

// Returns the paths of its files.
fn Museum.remove_folder(edit self, folder: Folder) -> List<Text> {
  if folder is :top { return [] }
  staff.remove(folder.prefix.trim_suffix("/"))
  @notice_folders()
  paths = @names.keys().filter(path => path.starts_with(folder.prefix))
  for path in paths { @vacate(path, :with_folder) }
  paths
}

// Gives a file a name, in place of any other file that has it.
pub fn Museum.add_name(edit self, path: Text, file: Int) {
  @put(path, file, :displaced(file))
  @recent.renamed.add(file)
  for (lost_path, loser) in @recent.vacated {
    if lost_path == path { @recent.covered.add(loser) }
  }
}

fn Museum.put(edit self, path: Text, file: Int, cause: Cause) {
  @vacate(path, cause)
  @names[path] = file
  for (lost_path, loser) in @recent.vacated {
    if lost_path == path and @may_pass_for_save(file, loser) { @recent.shadowed.add(loser) }
  }
}

fn Museum.vacate(edit self, path: Text, cause: Cause) {
  file = @names.swap_remove(path) else return
  @recent.vacated.push((path, file))
  if cause is :with_folder { @recent.uprooted.add(file) }
  if @has(file) { @recent.renamed.add(file) } else { @recent.losses[file] = cause }
}

pub fn Museum.has(self, file: Int) -> Bool { @names.values().has(file) }

// These are README.md's minute and second, with room for the time that a burst of actions takes.
fn Museum.may_pass_for_save(self, file: Int, original: Int) -> Bool {
  Clock.now() - @dates[file] < 65s or (@dates[file] - @dates[original]).abs() < 2s
}

// What the program learns of some actions: the disk after each, their events, or just the outcome.
pub type View = each_step | events | outcome

pub type Fate = deletion | leftover

// What has to become of a file that was just lost. It's none if what the program learns may not
// show what was meant, as when a new file takes the name of one that was just removed.
pub fn Museum.fate(self, file: Int, view: View) -> Fate? {
  match @recent.losses[file] {
    :saved_over(_) => if @is_plain_save(file, view) { :leftover } else { none }
    // That looks like a save by way of a temporary folder.
    :with_folder if @recent.set_aside.has(file) and @recent.shadowed.has(file) => none
    :with_folder if view is :each_step => :deletion
    :with_folder if view is :events and not @recent.renamed.has(file) => :deletion
    :displaced(newcomer) if view is :each_step and not @may_pass_for_save(newcomer, file) =>
      :deletion
    // As README.md says, a newcomer that's saved over before it's seen can't show its date.
    :displaced(newcomer) if view is :events and @was_renamed_and_saved_over(newcomer) => none
    :with_folder | :displaced(_) | :removed => if @recent.shadowed.has(file) {
      none
    } else {
      :deletion
    }
  }
}

fn Museum.was_renamed_and_saved_over(self, file: Int) -> Bool {
  @recent.renamed.has(file) and @recent.losses.get(file) is some(:saved_over(_))
}

// Whether the file's latest version is still there, and can be found from what the program learns.
fn Museum.is_plain_save(self, file: Int, view: View) -> Bool {
  if @recent.uprooted.has(file) { return false }  // The earlier versions go with the folder.
  if view is not :each_step and @recent.renamed.has(file) { return false }
  match @recent.losses.get(file) {
    none => true
    some(:saved_over(version)) => {
      // A rename can hide what became of a version that has itself gone.
      may_be_hidden = @recent.renamed.has(version) or @recent.covered.has(version)
      @is_plain_save(version, view) and (@has(version) or not may_be_hidden)
    }
    some(_) => false
  }
}
