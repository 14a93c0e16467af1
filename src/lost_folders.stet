// A folder can't have a spare, so what it takes to make one again is remembered instead.
import bytes { Bytes }
import ./names
import ./verdict { LostName, is_within }

pub data Access { mode: Int, user: Int, group: Int }
  where 0 <= mode <= 0xfff, 0 <= user < 0xffff_ffff, 0 <= group < 0xffff_ffff

data LostFolder { access: Access, at: Moment }

// The last folder to lose each path, even if another has it now. That includes folders that were
// only renamed, which can't be told from deleted ones.
pub type LostFolders { folders: Map<Text, LostFolder> }

pub LostFolders is Bytes

pub fn LostFolders.new() -> LostFolders { LostFolders { folders: Map() } }

pub fn LostFolders.add(edit self, path: Str, access: Access, now: Moment) {
  @folders[path] = LostFolder { access, at: now }
}

pub fn LostFolders.access(self, path: Str) -> Access? { @folders.get(path)?.access }

// How long before or after the files of a tree its empty folders may go.
const leeway = 1m

// Returns the other folders, such as empty ones, of the trees that these files were deleted with.
pub fn LostFolders.lost_with(
  self,
  files: [LostName],
  started: Moment,
  ended: Moment,
) -> List<Text> {
  trees = @above(files)
  @folders.filter_map((path, folder) => {
    was_lost_then = started - leeway <= folder.at <= ended + leeway
    if was_lost_then and names.is_below_any(path, trees) { copy path } else { none }
  })
}

// How long it may take to delete one tree.
const longest_deletion = 1h

// Forgets the folders that no restore of these files would make.
pub fn LostFolders.keep_for(edit self, files: [LostName], now: Moment) {
  trees = @above(files)
  @folders.retain((path, folder) => {
    is_within(folder.at, now, longest_deletion)
      or trees.has(path)
      or names.is_below_any(path, trees)
  })
}

// Returns the folders that these files were in, and that went with them or later.
fn LostFolders.above(self, files: [LostName]) -> Set<Text> {
  var found = Set<Text>()
  for file in files {
    for path in names.folders_above(file.path) {
      if @folders.get(path) is some(folder) and folder.at >= file.at - leeway { found.add(path) }
    }
  }

  found
}
