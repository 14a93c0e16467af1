// Whole histories are drawn at random, and the rules in NOTES.md are checked after each burst.
import random
import server/scenarios { HostProcess, power_loss, run_command, wait }
import ./main as program
import ./museum { Action, Chore, Fate, Folder, Museum, Name, Pick, Place, Style, View }
import ./scenes { printed, start_watcher, stop }
import ./staff

// What becomes of the watcher during a burst, or at its end.
table Watcher | view: View {
  prompt      | :each_step
  suspended   | :events
  stopped     | :outcome
  killed      | :outcome
  power_cut   | :outcome
}

// Which of an incident's files a command is for.
table Choice | options: Str {
  whole      | ""
  named_a    | "--only A.tif"
  b_or_raw   | "--only b* --only raw/"
  in_vases   | "--only /v?ses"
}

fn Choice.has(self, path: Str) -> Bool {
  match self {
    :whole => true
    :named_a => "/{path}".ends_with("/a.tif")
    :b_or_raw => "/{path}".contains("/b") or path.contains("/raw/")
    :in_vases => path.starts_with("vases/")
  }
}

// A burst fits inside the settling time. A dismissal or a restore comes before the action of that
// number.
data Burst {
  actions: [Action; 4],
  restore: Pick?,
  to_restore: Choice = :whole,
  dismiss: Pick? = none,
  to_dismiss: Choice = :whole,
  watcher: Watcher?,
  is_followed_by_lull: Bool,
}

// Each of these small files counts as 4K.
table Budget | files: Int {
  ample      | 100
  tight      | 3
  tiny       | 1
}

// A file that the program says it holds, and the burst in which it was lost.
data Holding { incident: Int?, path: Text, burst: Int? }

fn Holding.fate(self) -> Fate {
  if @incident is none { :leftover } else { :deletion }
}

type History {
  museum: Museum,
  budget: Budget,
  process: HostProcess,
  options: Text,
  held: Map<Int, Holding> = Map(),
  sheltered: Map<Int, Fate?> = Map(),  // the files that are held in the previews
}

const settle = 5s

// If there are `chores`, litter is ignored, and one comes after each action.
fn check_history(budget: Budget, bursts: [Burst], chores: [Chore] = []) {
  ignoring = if chores.is_empty() { "" } else { museum.litter_options }
  options = "--settle {settle} --budget {budget.files * 4}K {ignoring}"
  scenarios.run(program.main, autostart: false, () => {
    var history = History { museum: Museum.new(), budget, process: start_watcher(options), options }
    for number, burst in bursts { history.play(burst, number, chores) }
    while history.incidents().first() is some(incident) { _ = history.restore(incident, :whole) }
    expect printed("list photos") == ["no incidents"]
    stop(history.process)
  })
}

fn History.play(edit self, burst: Burst, number: Int, chores: [Chore]) {
  watcher = burst.watcher else :prompt
  known = Set.of(@museum.names.values() + @held.keys())
  if watcher is :suspended { @process.signal(:stop) }
  if watcher is :stopped { stop(@process) }

  started = Clock.now()
  var restored = List<Int>()
  for at, action in burst.actions {
    if burst.dismiss == at and @incidents().last() is some(incident) {
      @dismiss(incident, burst.to_dismiss, restored)
    }

    if burst.restore == at and @incidents().first() is some(incident) {
      restored = @restore(incident, burst.to_restore)
    }

    @museum.act(action)
    wait(150ms)
    @museum.do_chore(chores.get(4 * number + at) else continue)
    wait(150ms)
  }

  expect Clock.now() - started < settle
  match watcher {
    :prompt | :stopped => {}
    :suspended => @process.signal(:cont)
    :killed => @process.signal(:kill)
    :power_cut => power_loss()
  }

  if watcher.view is :outcome { @process = start_watcher(@options) }

  var due = Map.of(@held.entry_list(), entry => {
    (entry.key, Due { fate: entry.value.fate(), burst: entry.value.burst })
  })

  for file, _ in @museum.recent.losses {
    is_seen = watcher is :prompt or (known.has(file) and not restored.has(file))
    due[file] = Due {
      fate: if is_seen { @museum.fate(file, watcher.view) } else { none },
      burst: if is_seen { number } else { none },
    }
  }

  // Litter is never due, unless it went before its verdict and the program couldn't follow it.
  for file in @museum.recent.discarded { due[file] = Due { fate: none, burst: none } }
  if watcher is :killed | :power_cut {
    for file in @museum.recent.temporary { due[file] = Due { fate: none, burst: none } }
  }

  wait(if burst.is_followed_by_lull { 2m } else { settle * 4 })
  @check_previews(edit due, number)
  @check_holdings(due)
  @check_folder()
  @museum.recent = museum.Recent {}
}

// What's known of a lost file. It has no burst if the watcher may never have seen it in the folder.
data Due { fate: Fate?, burst: Int? }

// A photograph that's moved to the previews stays held, and is due only once they're cleared.
fn History.check_previews(edit self, edit due: Map<Int, Due>, burst: Int) {
  for file, fate in replace(edit @sheltered, Map()) { due[file] = Due { fate, burst } }
  for file in due.keys() {
    count = museum.names_in_previews(file) else continue
    if due[file].burst is not none { expect count == 2 }
    if count == 2 {
      @sheltered[file] = if due[file].fate == :deletion { :deletion } else { none }
    }

    _ = due.swap_remove(file)
  }
}

fn History.check_holdings(edit self, due: Map<Int, Due>) {
  listed = listed_files()
  expect listed.size <= @budget.files

  in_folder = staff.all_contents().map(contents => Int(contents.size))
  var held = Map<Int, Holding>()
  for file, (incident, path) in listed {
    expect not @museum.has(file) and not in_folder.has(file) and due.has(file)
    held[file] = Holding { incident, path, burst: due[file].burst }
    if due[file].fate is some(fate) { expect (file, held[file].fate()) == (file, fate) }
    if @held.get(file) is some(earlier) { expect incident == earlier.incident }
  }

  // A file is dropped only for lack of room, and only after the older ones of its kind.
  for file, dropped in due {
    burst = dropped.burst else continue
    if held.has(file) { continue }
    expect held.size == @budget.files
    for _, kept in held {
      if dropped.fate == :deletion { expect kept.fate() is :deletion }
      if dropped.fate == kept.fate() and kept.burst is some(lost_in) { expect lost_in >= burst }
    }
  }

  @held = held
}

// The folder is as the staff left it, and each file has one spare.
fn History.check_folder(self) {
  expect files_by_path() == @museum.names
  files = @museum.names.values()
  for path, file in @museum.names {
    expect staff.name_count(path) == files.count(other => other == file) + 1
  }

  expect staff.spare_count() == Set.of(files).size + @held.size + @sheltered.size
}

fn History.incidents(self) -> List<Int> { @held.filter_map((_, file) => file.incident).sorted() }

// Runs a command, and returns the files that it should have acted on. `restored` are the files that
// have come back during this burst.
fn History.run(self, command: Str, incident: Int, choice: Choice, restored: [Int]) -> List<Int> {
  files = @held.keys().filter(file => {
    @held[file].incident == incident and choice.has(@held[file].path)
  })

  paths = files.map(file => "/{@held[file].path}")
  has_unused = files.is_empty()
    or (choice is :b_or_raw
      and ["/b", "/raw/"].any(part => not paths.any(path => path.contains(part))))
  outcome = run_command("{command} photos {incident} {choice.options}")

  // Until the ledger is saved, a file that was restored and went again is in its old incident too.
  if has_unused and restored.any(file => not @museum.has(file)) {
    expect outcome.exit_code <= 1
  } else {
    expect outcome.exit_code == if has_unused { 1 } else { 0 }
  }

  files
}

fn History.dismiss(edit self, incident: Int, choice: Choice, restored: [Int]) {
  for file in @run("dismiss", incident, choice, restored) { @held[file].incident = none }
}

// Returns the files that came back.
fn History.restore(edit self, incident: Int, choice: Choice) -> List<Int> {
  files = @run("restore", incident, choice, restored: [])
  var added = files_by_path()
  for path, file in @museum.names { expect added.swap_remove(path) == file }
  expect Set.of(added.values()) == Set.of(files)

  for path, file in added { @museum.add_name(path, file) }
  @held.retain((file, _) => not files.has(file))
  wait(150ms)
  files
}

fn files_by_path() -> Map<Text, Int> {
  Map.of(
    staff.contents_by_path().entry_list().filter(entry => not museum.is_litter(entry.key)),
    entry => {
      expect entry.value == museum.contents(entry.value.size)
      (copy entry.key, Int(entry.value.size))
    },
  )
}

// Returns each file that `show` or `leftovers` prints, with its incident and its path.
fn listed_files() -> Map<Int, (Int?, Text)> {
  var listed = List<(Int, (Int?, Text))>()
  for summary in printed("list photos") {
    incident = summary.cut(' ').0.to_int() else continue
    lines = printed("show photos {incident}")
    expect lines[0] == summary
    expect summary.starts_with("{incident} {(lines.size - 1).with_noun("file", "files")} deleted")
    for line in lines[1..] {
      expect line.starts_with("deleted: ")
      listed.push((size_in(line), (incident, path_in(line))))
    }
  }

  for line in printed("leftovers photos") {
    if line != "no leftovers" { listed.push((size_in(line), (none, path_in(line)))) }
  }

  files = Map.of_pairs(listed)
  expect files.size == listed.size
  files
}

fn path_in(line: Str) -> Text {
  (line.cut(' ').1 else panic("no path in {line}")).cut_last('(').0.trim()
}

fn size_in(line: Str) -> Int {
  line.trim_suffix(" B)").cut_last('(').1?.to_int() else panic("no size in {line}")
}

test "every rule holds through any history" (budget: Budget, bursts: [Burst; 4]) with scenarios {
  check_history(budget, bursts)
}

// Generated values lean toward a few actions, so this draws them all alike.
test "every rule holds through a busy history" (budget: Budget, seed: u32) with scenarios {
  var rng = random.new(seed)
  check_history(budget, List.filled_by(4, _ => draw_burst(edit rng)))
}

test "every rule holds through a history with litter" (budget: Budget, seed: u32) with scenarios {
  var rng = random.new(seed)
  bursts = List.filled_by(4, _ => draw_burst(edit rng))
  check_history(budget, bursts, List.filled_by(16, _ => draw_chore(edit rng)))
}

fn draw_chore(edit rng: random.Rng) -> Chore {
  folder = draw(edit rng, Folder.all)
  chores: List<Chore> = [
    :write_thumbnails(folder),
    :save_thumbnails(folder),
    :remove_thumbnails(folder),
    :link_to_previews(folder),
    :move_to_previews(rng.below(4)),
    :clear_previews,
  ]
  draw(edit rng, chores)
}

fn draw_burst(edit rng: random.Rng) -> Burst {
  var actions = [Action.nothing; 4]
  for edit action in actions { action = draw_action(edit rng) }
  Burst {
    actions,
    restore: Pick.of(rng.below(8)),
    to_restore: if rng.below(2) == 0 { :whole } else { draw(edit rng, Choice.all) },
    dismiss: Pick.of(rng.below(12)),
    to_dismiss: draw(edit rng, Choice.all),
    watcher: Watcher.all.get(rng.below(8)),
    is_followed_by_lull: rng.below(2) == 0,
  }
}

fn draw_action(edit rng: random.Rng) -> Action {
  (pick, folder) = (rng.below(4), draw(edit rng, Folder.all))
  place = Place { folder, name: draw(edit rng, Name.all) }
  others: List<Action> = [
    :create(place),
    :move(pick, place),
    :link(pick, place),
    :remove(pick),
    :replace_from_card(pick),
    :rename_folder,
    :remove_folder(folder),
    :replace_folder(folder),
  ]
  draw(edit rng, Style.all.map(style => Action.save(pick, style)) + others)
}

fn draw<T: Plain>(edit rng: random.Rng, choices: [T]) -> T { choices[rng.below(choices.size)] }

test "a file may pass for saved if it goes with a new folder, and its old name is taken"
    with scenarios {
  actions: [Action; 4] = [
    :move(1, Place { folder: :pots, name: :a }),
    :save(3, :remove_first),
    :remove_folder(:pots),
    :create(Place { folder: :vases, name: :a }),
  ]
  check_history(:tight, [
    Burst { actions, restore: none, watcher: none, is_followed_by_lull: true },
  ])
}

test "a file may pass for saved if the one that replaced it is renamed and saved over unseen"
    with scenarios {
  actions: [Action; 4] = [
    :replace_from_card(0),
    :move(0, Place { folder: :top, name: :b }),
    :nothing,
    :save(0, :remove_first),
  ]
  check_history(:ample, [
    Burst { actions, restore: none, watcher: :suspended, is_followed_by_lull: false },
  ])
}
