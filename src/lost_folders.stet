// A folder can't have a spare, so what it takes to make one again is remembered instead.
import bytes { Bytes }
import ./acls { Acls }
import ./names
import ./verdict { LostName, is_within }

pub data Access { mode: Int, user: Int, group: Int, acls: Acls = :unseen }
  where 0 <= mode <= 0xfff, 0 <= user < 0xffff_ffff, 0 <= group < 0xffff_ffff

data LostFolder { access: Access, at: Moment }

// The last folder to lose each path, even if another has it now. That includes folders that were
// only renamed, which can't be told from deleted ones.
pub type LostFolders {
  folders: Map<Text, LostFolder>,
  partly_back: Map<Int, Set<Text>> = Map(),  // by incident, the trees that files have come back to
}

pub LostFolders is Bytes

pub fn LostFolders.new() -> LostFolders { LostFolders { folders: Map() } }

pub fn LostFolders.add(edit self, path: Str, access: Access, now: Moment) {
  @folders[path] = LostFolder { access, at: now }
}

pub fn LostFolders.access(self, path: Str) -> Access? { @folders.get(path)?.access }

// How long before or after the files of a tree its empty folders may go.
const leeway = 1m

// Notes that these files have left an incident. The rest of each tree that's back stays in it.
pub fn LostFolders.note_return(
  edit self,
  incident: Int,
  files: [LostName],
  is_back: fn(Str) -> Bool,
) {
  for path in @above(files) {
    if is_back(path) { @partly_back.get_or_insert(incident, Set()).add(path) }
  }
}

// Returns the other folders, such as empty ones, of the trees that an incident's files were deleted
// with. `files` are those that it still has.
pub fn LostFolders.lost_with(
  self,
  incident: Int,
  files: [LostName],
  started: Moment,
  ended: Moment,
) -> List<Text> {
  var trees = @above(files)
  if @partly_back.get(incident) is some(others) { trees.add_all(others) }
  if trees.is_empty() { return [] }
  @folders.filter_map((path, folder) => {
    was_lost_then = started - leeway <= folder.at <= ended + leeway
    if was_lost_then and names.is_below_any(path, trees) { copy path } else { none }
  })
}

// How long it may take to delete one tree.
const longest_deletion = 1h

// Forgets the folders that no restore of these files or incidents would make.
pub fn LostFolders.keep_for(edit self, files: [LostName], incidents: Set<Int>, now: Moment) {
  @partly_back.retain((incident, _) => incidents.has(incident))
  var trees = @above(files)
  for _, others in @partly_back { trees.add_all(others) }
  @folders.retain((path, folder) => {
    is_within(folder.at, now, longest_deletion)
      or trees.has(path)
      or names.is_below_any(path, trees)
  })
}

// Returns the folders that these files were in, and that went with them or later.
fn LostFolders.above(self, files: [LostName]) -> Set<Text> {
  var found = Set<Text>()
  for file in files {
    for path in names.folders_above(file.path) {
      if @folders.get(path) is some(folder) and folder.at >= file.at - leeway { found.add(path) }
    }
  }

  found
}
