// What the commands print.
import printf
import system
import zone
import ./budget { Held, Kind }
import ./ledger { Ledger }
import ./names
import ./restore { Outcome }
import ./store { FileId }
import ./survey { Absence, Absentee, Damage, Match }

pub fn status(ledger: Ledger, unspared: Set<FileId>, held: [Held], limit: Size?, is_watched: Bool) {
  Console.print("watcher: {if is_watched { "running" } else { "not running" }}")
  recorded = ledger.records.count((_, record) => record.state is :named(_))
  Console.print("protected: {files(recorded - unspared.size)}")
  for kind in Kind.all {
    share = held.filter(file => file.kind == kind)
    Console.print("{kind.name}s: {files(share.size)} ({size(budget.total(share))})")
  }

  used = size(budget.total(held))
  Console.print(match limit {
    some(bytes) => "budget: {used} of {size(bytes)} used"
    none => "budget: {used} used, with no limit until one is given"
  })

  for pattern in ledger.ignoring { Console.print("ignoring: {shown(pattern.text())}") }
  for (path, reason) in ledger.problems.pairs() {
    Console.print("not protected: {shown(path)}: {reason}")
  }

  for path in ledger.paths_of(unspared) {
    if not ledger.problems.has(path) {
      Console.print("not protected: {shown(path)}: its spare is missing")
    }
  }
}

pub fn incidents(damages: [Damage]) {
  // It prints each incident's summary in turn.
  claim Console.print.calls.size == max(damages.size, 1)
  claim before Console.print(line) {
    if damages.get(Console.print.calls.size) is some(damage) {
      last summary(damage) returned text and text == line
    }
  }

  if damages.is_empty() { Console.print("no incidents") }
  local_zone = find_zone()
  for damage in damages { Console.print(summary(damage, local_zone)) }
}

pub fn incident(damage: Damage, chosen: [Absentee]) {
  // It prints the whole summary, and then each chosen file in turn, with what was found of it.
  claim Console.print.calls.size == 1 + chosen.size
  claim before Console.print(line) {
    match chosen.get(Console.print.calls.size - 1) {
      none => last summary(damage) returned text and text == line
      some(file) if file.absence is :deleted =>
        line.starts_with("  deleted: {shown(file.name.path)} (")
      some(file) => line.starts_with("  moved out: {shown(file.name.path)} (")
    }
  }

  Console.print(summary(damage, find_zone()))
  for file in chosen {
    Console.print("  {file.absence.label}: {shown(file.name.path)} ({size(file.size)})")
  }
}

pub fn leftovers(held: [Absentee]) {
  if held.is_empty() { Console.print("no leftovers") }
  local_zone = find_zone()
  for file in held {
    time = local_zone.format(time_pattern, file.name.at)
    Console.print("{Int(file.id)}  {time}  {shown(file.name.path)} ({size(file.size)})")
  }
}

pub fn matches(found: [Match]) {
  claim Console.print.calls.size == found.size

  local_zone = find_zone()
  for Match { file, incident } in found {
    time = local_zone.format(time_pattern, file.name.at)
    details = "{shown(file.name.path)} ({size(file.size)})"
    Console.print(match incident {
      some(number) => "incident {number}  {time}  {file.absence.label}: {details}"
      none => "leftover {Int(file.id)}  {time}  {details}"
    })
  }
}

pub fn dismissed(chosen: [Absentee]) {
  for file in chosen { Console.print("dismissed {shown(file.name.path)}") }
}

pub fn outcomes(results: [Outcome]) {
  for outcome in results {
    match outcome {
      :restored(path, new_path) if path == new_path => Console.print("restored {shown(path)}")
      :restored(path, new_path) => Console.print("restored {shown(path)} as {shown(new_path)}")
      :failed(path, cause) => Log.line("safetynet: couldn't restore {path}: {cause.reason}")
      :access_lost(path, cause) => {
        Log.line("safetynet: couldn't give {path} its old owner and mode: {cause.reason}")
      }
      :acls_lost(path, cause) => {
        Log.line(
          "safetynet: couldn't give {path} its old ACLs, so it's private to you: {system.unquoted_line(cause)}"
        )
      }
      :private_folder(path) => {
        Log.line(
          "safetynet: {path} is private to you, so other users can't reach their files in it"
        )
      }
    }
  }
}

fn summary(damage: Damage, local_zone: zone.Zone) -> Text {
  claim result.contains(tally(damage.files))

  folder = names.common_folder(survey.paths_of(damage.files))
  place = if folder.is_empty() { "" } else { " from {shown(folder)}" }
  started = local_zone.format(time_pattern, damage.incident.started)
  dropped = damage.incident.dropped
  note = if dropped == 0 { "" } else { ", and {dropped} more no longer held" }
  total = size(damage.files.sum(file => i128(file.size)))
  "{damage.incident.number}  {started}  {tally(damage.files)}{place} ({total}){note}"
}

fn tally(absentees: [Absentee]) -> Text {
  // The count of deleted files is right, and it's left out if there's none.
  spec count = absentees.count(file => file.absence is :deleted)
  claim if count > 0 {
    result.starts_with("{files(count)} deleted")
  } else {
    result == "{files(absentees.size)} moved out"
  }

  deleted = absentees.count(file => file.absence is :deleted)
  moved_out = absentees.size - deleted
  if deleted == 0 { return "{files(moved_out)} moved out" }
  if moved_out == 0 { return "{files(deleted)} deleted" }
  "{files(deleted)} deleted and {files(moved_out)} moved out"
}

const time_pattern = "%Y-%m-%d %H:%M:%S %Z"

// Every time is printed with its zone, so UTC will do on a machine whose own can't be read.
fn find_zone() -> zone.Zone {
  zone.local(system.time_zone()) catch _ { zone.Zone.new_utc() }
}

// The sizes of sparse files can add up to more than an Int holds.
fn size(bytes: i128) -> Text {
  printf.format_size(Int.of(bytes) else return "over 8 EiB", :binary)
}

fn files(count: Int) -> Text { count.with_noun("file", "files") }

// Anyone can name a file, so a name mustn't be able to add a line or control the terminal.
fn shown(path: Str) -> Text { printf.replace_control_chars(path) }
