// The command line.
import cli
import error
import io
import settings
import sockets
import unix { SignalKind }
import ./dismissals { Dismissal }
import ./holder { Holder }
import ./keeper { Keeper }
import ./ledger { Ledger, Timing }
import ./patterns { Pattern }
import ./report
import ./restore { Outcome }
import ./store { FileId, Location, Store }
import ./survey { Absentee, Damage, Match }
import ./tree
import ./watcher

// These are the program's only ways to change the disk. Each of the first thirteen has its own
// claims.
claim never uses files except [
  Store.create,
  Store.move_home,
  Store.disarm_copies,
  Store.keep_private,
  Store.add_spare,
  Store.remove_spare,
  Store.save_ledger,
  Store.save_budget,
  dismissals.save,
  dismissals.sync,
  Store.keep_reserve,
  Store.set_behind,
  restore.bring_back,
  files.read,
  io.Folder.open_to_edit,
  io.Folder.lock,
  io.Folder.sync_tree,
]

// A spare is removed only to keep to the budget, as litter's, or as a file's second one.
claim never uses Store.remove_spare except [Keeper.make_room, Keeper.release_litter, Holder.adopt]

// A file is called deleted only if this run has found that its spare is its only name.
claim before report.incidents(damages) {
  every damage in damages { survey.is_confirmed(damage) }
}

claim before report.incident(damage, chosen) {
  survey.is_confirmed(damage) and every file in chosen { damage.files.has(file) }
}

claim before report.matches(found) {
  every item in found { item.incident is none or survey.is_confirmed_file(item.file) }
}

// Holds spare hard links to a folder's files, so that deletions can be undone.
data Options {
  store_in: cli.File?,  // keep the hidden store in this folder, and not in the watched one
  command: Command,
}

type Command =
  | watch(folder: cli.File, Policy)  // protect the folder until stopped
  | scan(folder: cli.File, Policy)  // look through the folder once, and exit
  | list(folder: cli.File)  // list the incidents that can be restored
  | find(folder: cli.File, patterns: Patterns)  // look for deleted files and leftovers by name
  | show(folder: cli.File, incident: Int, Choice)  // list an incident's files
  | restore(folder: cli.File, incident: Int, Choice)  // bring an incident's files back
  | dismiss(folder: cli.File, incident: Int, Choice)  // make leftovers of an incident's files
  | leftovers(folder: cli.File)  // list what saves have left, and what was dismissed
  | recover(folder: cli.File, Recovery)  // bring leftovers back
  | status(folder: cli.File)  // say what's protected, and what isn't

data Policy {
  // the space for deleted files and leftovers, with a unit (at first 10G, and then as last set)
  budget: Budget?,
  // drop leftovers if the disk has less free
  keep_free: ByteCount = ByteCount { bytes: 500 << 20 },
  settle: Pause = 2s,  // how long a missing file has to turn up or be replaced
  gap: Pause = 30s,    // the longest pause between two deletions of one incident
  // leave out the files and folders with such a name or path, in which * and ? are wildcards
  ignore: List<Pattern>,
}

data Choice {
  only: List<Pattern>,  // just the files with such a name or path, in which * and ? are wildcards
}

data Recovery {
  leftover: Int?,
  only: List<Pattern>,  // every leftover with such a name or path, in which * and ? are wildcards
} where (leftover is none) != only.is_empty(), "give either a leftover's number or --only"

type Patterns = List<Pattern> where it.size > 0

data ByteCount { bytes: Size }

ByteCount is Shown, FromText {
  fn text(self) -> Text {
    if @bytes % (1 << 20) == 0 { "{@bytes >> 20}M" } else { "{@bytes}" }
  }

  fn read(text: Str) -> ByteCount? {
    ByteCount { bytes: try Size.of(try settings.SizeBase.binary.parse_size(text)) }
  }
}

// A forgotten unit would drop every deleted file.
data Budget { bytes: Size }

Budget is Shown, FromText {
  misfit = "has to be a size, and needs a unit, as in 50G"

  fn text(self) -> Text { "{@bytes}B" }

  fn read(text: Str) -> Budget? {
    bytes = (try ByteCount.read(text)).bytes
    if bytes == 0 or (try text.bytes.last()).is_letter() { Budget { bytes } } else { none }
  }
}

type Pause = Duration where it > 0s, "has to be more than 0s"

Options is cli.Cli { store_in as "--store-in FOLDER", command as "COMMAND" }

Choice is cli.Cli { only as "--only PATTERN" }

Recovery is cli.Cli { leftover as "LEFTOVER", only as "--only PATTERN" }

Policy is cli.Cli {
  budget as "--budget SIZE",
  keep_free as "--keep-free SIZE",
  settle as "--settle DURATION",
  gap as "--gap DURATION",
  ignore as "--ignore PATTERN"
}

fn Options.locate(self, folder: cli.File) -> Location {
  Location { folder: folder.path(), store_in: (@store_in else folder).path() }
}

fn start_keeper(location: Location, policy: Policy) -> Keeper {
  timing = Timing { settle: policy.settle, gap: policy.gap }
  Keeper.start(location, timing, policy.budget?.bytes, policy.keep_free.bytes, policy.ignore)
}

const stop_signals: [SignalKind] = [:int, :term, :hup]

fn watch(take keeper: Keeper) -> u8 {
  _ = sockets.until_signal(stop_signals, 1m, () => watcher.watch(edit keeper))
  0
}

fn scan(take keeper: Keeper) -> u8 {
  keeper.look_everywhere()
  keeper.finish()
  if keeper.ledger.problems.is_empty() { 0 } else { 1 }
}

// The lock ends before anything is printed, so that a slow reader can't hold up the watcher.
fn read_incidents(store: Store) -> List<Damage> {
  _lock = store.lock_spares()
  survey.incidents(store, Ledger.load(store))
}

fn find_incident(damages: [Damage], number: Int) -> Damage {
  damages.first_where(damage => damage.incident.number == number) else fail nothing_in(number)
}

fn nothing_in(number: Int) -> error.Error {
  error.other("there's nothing to restore from incident {number}")
}

// It's asked before the ledger is read, or the watcher might catch up between the two.
fn warn_if_behind(store: Store) -> Bool {
  is_behind = store.is_behind()
  if is_behind { Log.line("recent changes aren't recorded yet") }
  is_behind
}

fn warn_if_unwatched(store: Store) {
  if not store.is_watched() {
    Log.line("no watcher is running, so scan to see later deletions")
  }
}

fn list(store: Store) -> u8 {
  claim if succeeds and result == 0 { Store.is_behind returned false }

  warn_if_unwatched(store)
  is_behind = warn_if_behind(store)
  damages = read_incidents(store)
  if not (is_behind and damages.is_empty()) { report.incidents(damages) }
  if is_behind { 1 } else { 0 }
}

// Names each pattern that chose none of these files, and returns whether there was one.
fn warn_of_unused(only: [Pattern], chosen: [Absentee]) -> Bool {
  if only.is_empty() { return false }
  unused = patterns.unused(only, survey.paths_of(chosen))
  for pattern in unused { Log.line("safetynet: no file matches {pattern.text()}") }
  not unused.is_empty()
}

fn read_matches(store: Store, wanted: [Pattern]) -> List<Match> {
  _lock = store.lock_spares()
  survey.matches(store, Ledger.load(store), wanted)
}

fn find(store: Store, wanted: [Pattern]) -> u8 {
  claim if succeeds and result == 0 { Store.is_behind returned false }

  warn_if_unwatched(store)
  is_behind = warn_if_behind(store)
  found = read_matches(store, wanted)
  report.matches(found)
  has_unused = warn_of_unused(wanted, found.map(item => copy item.file))
  if is_behind or has_unused { 1 } else { 0 }
}

fn show(store: Store, number: Int, only: [Pattern]) -> u8 {
  claim before report.incident(damage, files) {
    damage.incident.number == number and every file in damage.files {
      files.has(file) == (only.is_empty() or patterns.choose(only, file.name.path))
    }
  }

  damage = find_incident(read_incidents(store), number)
  chosen = survey.chosen(damage.files, only)
  report.incident(damage, chosen)
  if warn_of_unused(only, chosen) { 1 } else { 0 }
}

// The files that a command set out to bring back, and what came of that.
data Attempt { files: List<Absentee>, outcomes: List<Outcome> }

// Whether this run found a file in an incident, and the patterns choose it.
spec fn is_chosen_from(number: Int, only: [Pattern], file: Absentee) -> Bool {
  patterns.choose(only, file.name.path) and any survey.incidents(_, _) returned damages {
    any damage in damages { damage.incident.number == number and damage.files.has(file) }
  }
}

fn restore_incident(store: Store, number: Int, only: [Pattern]) -> Attempt {
  claim before restore.bring_back(_, _, files, _, _) {
    every file in files { is_chosen_from(number, only, file) }
  }

  _lock = store.lock_spares()
  var ledger = Ledger.load(store)
  damages = survey.incidents(store, ledger)
  files = damages.first_where(damage => damage.incident.number == number)?.files else []
  folders = survey.folders(store, edit ledger, number, files)
  if files.is_empty() and folders.all(path => tree.has_folder(store.top, path)) {
    // An earlier run may have put every file back, and been stopped before it could sync them.
    store.top.sync_tree()
    fail nothing_in(number)
  }

  chosen_folders = folders.filter(path => patterns.choose(only, path))
  put_back(store, ledger, survey.chosen(files, only), chosen_folders, among: files)
}

// It finishes in spite of Ctrl-C, since a second run wouldn't give a half-made folder its owner.
fn put_back(
  store: Store,
  ledger: Ledger,
  take files: List<Absentee>,
  folders: [Text],
  among: [Absentee],
) -> Attempt {
  outcomes = sockets.receive_signals(stop_signals, _ => {
    results = restore.bring_back(store, ledger, files, folders, Set.of(survey.paths_of(among)))
    store.top.sync_tree()
    results
  })

  Attempt { files, outcomes }
}

// The lock may be a long restore's, or a suspended watcher's.
const longest_wait_to_dismiss = 10s

// Returns the files that it has dismissed.
fn record_dismissals(store: Store, number: Int, only: [Pattern]) -> List<Absentee> {
  claim if succeeds {
    every file in result { is_chosen_from(number, only, file) }
  }

  // It saves those files and no others, in one step.
  claim dismissals.save.calls.size <= 1
  claim if succeeds and not result.is_empty() { dismissals.save returned _ }
  claim if succeeds {
    every dismissals.save(_, _, latest) returned _ {
      every id: FileId {
        every went: Moment {
          latest.has(:file(id, went)) == result.any(file => file.id == id and file.name.at == went)
        }
      }
    }
  }

  _lock = store.lock_spares(longest_wait_to_dismiss) catch io.Error { reason: :busy, .. } {
    fail error.other("another run is using the store, so nothing was dismissed")
  }

  var ledger = Ledger.load_as_saved(store)
  earlier = dismissals.load(store).filter(dismissal => ledger.lacks(dismissal))
  ledger.dismiss(earlier)
  damage = find_incident(survey.incidents(store, ledger), number)
  chosen = survey.chosen(damage.files, only)
  var latest = chosen.map(file => Dismissal.file(file.id, file.name.at))
  if chosen.size == damage.files.size { latest.push(:incident(number)) }
  if not latest.is_empty() { dismissals.save(store, earlier, latest) }
  chosen
}

fn dismiss(store: Store, number: Int, only: [Pattern]) -> u8 {
  chosen = record_dismissals(store, number, only)
  report.dismissed(chosen)
  if warn_of_unused(only, chosen) { 1 } else { 0 }
}

fn list_leftovers(store: Store) -> u8 {
  report.leftovers(survey.leftovers(store, Ledger.load(store)))
  0
}

fn recover(store: Store, recovery: Recovery) -> Attempt {
  _lock = store.lock_spares()
  ledger = Ledger.load(store)
  var chosen = survey.chosen(survey.leftovers(store, ledger), recovery.only)
  if recovery.leftover is some(number) {
    chosen.retain(file => Int(file.id) == number)
    if chosen.is_empty() { fail error.other("no leftover {number} is held") }
  }

  put_back(store, ledger, survey.in_restoring_order(chosen), [], among: chosen)
}

fn conclude(attempt: Attempt, only: [Pattern]) -> u8 {
  claim if attempt.outcomes.any(outcome => outcome is :failed(_, _) | :acls_lost(_, _)) {
    result == 1
  }

  report.outcomes(attempt.outcomes)
  if warn_of_unused(only, attempt.files) { return 1 }
  is_whole = attempt.outcomes.all(outcome => outcome is :restored(_, _) | :private_folder(_))
  if is_whole { 0 } else { 1 }
}

fn status(store: Store) -> u8 {
  // All is well only if this run has found a spare for each file that's recorded as in the folder.
  claim if succeeds and result == 0 {
    any Ledger.load(_) returned ledger {
      every id, record in ledger.records {
        record.state is not :named(_) or any Store.spare_ids(_) returned ids { ids.has(id) }
      }
    }
  }

  claim if succeeds and result == 0 { Store.is_behind returned false }

  is_behind = warn_if_behind(store)
  ledger = Ledger.load(store)
  is_watched = store.is_watched()
  unspared = survey.unspared(ledger, store.spare_ids())
  held = survey.usage(store, ledger).held
  report.status(ledger, unspared, held, ledger.saved_budget(store), is_watched)
  is_all_protected = ledger.problems.is_empty() and unspared.is_empty()
  if is_watched and is_all_protected and not is_behind { 0 } else { 1 }
}

fn run(options: Options) -> u8 {
  // Only a restore changes the watched folder, and only watching and dismissing change the store.
  claim before restore.bring_back { options.command is :restore(_, _, _) | :recover(_, _) }
  claim before dismissals.save { options.command is :dismiss(_, _, _) }
  claim if options.command is not :watch(_, _) | :scan(_, _) {
    Store.create never called
      and Store.move_home never called
      and Store.disarm_copies never called
      and Store.keep_private never called
      and Store.add_spare never called
      and Store.remove_spare never called
      and Store.save_ledger never called
      and Store.save_budget never called
      and Store.keep_reserve never called
  }

  // A file that couldn't be put back means exit code 1.
  claim if succeeds {
    every restore.bring_back(_, _, _, _, _) returned outcomes {
      result == 1 or outcomes.all(outcome => outcome is not :failed(_, _))
    }
  }

  match options.command {
    :watch(folder, policy) => watch(start_keeper(options.locate(folder), policy))
    :scan(folder, policy) => scan(start_keeper(options.locate(folder), policy))
    :list(folder) => list(Store.open(options.locate(folder)))
    :find(folder, wanted) => find(Store.open(options.locate(folder)), wanted)
    :show(folder, incident, choice) =>
      show(Store.open(options.locate(folder)), incident, choice.only)
    :restore(folder, incident, Choice { only }) =>
      conclude(restore_incident(Store.open(options.locate(folder)), incident, only), only)
    :dismiss(folder, incident, Choice { only }) =>
      dismiss(Store.open(options.locate(folder)), incident, only)
    :leftovers(folder) => list_leftovers(Store.open(options.locate(folder)))
    :recover(folder, recovery) =>
      conclude(recover(Store.open(options.locate(folder)), recovery), recovery.only)
    :status(folder) => status(Store.open(options.locate(folder)))
  }
}

pub fn main() -> u8 {
  options = cli.read<Options>("safetynet") catch e { return cli.report(e) }
  run(options) catch e { io.report(1, "safetynet: {e}") }
}
