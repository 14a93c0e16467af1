// Chooses what to drop when space runs short.
import ./store { FileId }

pub type Kind = leftover | deletion

// A file that's gone from the watched folder, and the disk space that holding it takes.
pub data Held { id: FileId, kind: Kind, bytes: Size }

// Returns the files to drop, in order. `held` lists the least wanted first. `shortfall` is how much
// more free space the disk should have, which is worth leftovers but never a deletion.
pub fn choose_drops(held: [Held], budget: Size, shortfall: Size) -> List<Held> {
  // A deletion is dropped only if every leftover is, and only after them.
  claim if result.any(file => file.kind is :deletion) {
    every file in held { file.kind is :deletion or result.has(file) }
  }

  claim every at in 1..result.size {
    result[at - 1].kind is :leftover or result[at].kind is :deletion
  }

  // What stays fits the budget.
  claim held.sum(file => file.bytes) - result.sum(file => file.bytes) <= budget
  claim every file in result { held.has(file) }
  claim every file: Held { result.count_of(file) <= held.count_of(file) }

  // No deletion is dropped while the deletions fit, and nothing is while there's room for it all.
  claim if held.filter(file => file.kind is :deletion).sum(file => file.bytes) <= budget {
    result.all(file => file.kind is :leftover)
  }

  claim if result.last() is some(file) and file.kind is :deletion {
    held.sum(other => other.bytes) - result.sum(other => other.bytes) + file.bytes > budget
  }

  claim if held.sum(file => file.bytes) <= budget and shortfall == 0 { result.is_empty() }

  leftovers = in_dropping_order(held, :leftover, budget)
  deletions = in_dropping_order(held, :deletion, budget)
  proof kinds_add_up(held)
  room = budget - total(deletions)
  if room < 0 { return leftovers + enough_for(deletions, -room) }
  enough_for(leftovers, max(total(leftovers) - room, shortfall))
}

// A file that's larger than the whole budget goes first, or it would push all the older ones out
// and then be dropped itself.
fn in_dropping_order(held: [Held], kind: Kind, budget: Size) -> List<Held> {
  held.filter(file => file.kind == kind).sorted_by(file => file.bytes <= budget)
}

// Returns the fewest files from the front that free this much, or else all of them.
fn enough_for(queue: [Held], bytes: Int) -> List<Held> {
  var count = 0, freed = 0
  while count < queue.size and freed < bytes {
    invariant freed == queue[..count].sum(file => file.bytes)

    freed += queue[count].bytes
    count += 1
  }

  queue[..count]
}

pub fn total(held: [Held]) -> Int { held.sum(file => Int(file.bytes)) }

proof fn kinds_add_up(held: [Held]) {
  claim held.sum(file => file.bytes)
    == held.filter(file => file.kind == :leftover).sum(file => file.bytes)
      + held.filter(file => file.kind == :deletion).sum(file => file.bytes)
}
