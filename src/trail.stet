// The latest moves, and the folders that have gone. A look at the disk can't show that a folder was
// removed if another already has its name.
import bytes { Bytes }
import ./names

// The two halves of a move have the same number. One out of the watched folder has only the first.
pub type Event =
  | moved_away(path: Text, move: Int, is_folder: Bool)
  | moved_here(path: Text, move: Int)
  | into_new_folder(move: Int)  // That move ended in a folder that had only just been made.
  | folder_made(path: Text, is_sure: Bool)  // Unless it's sure, it may have been moved there.
  | file_made(path: Text)
  | file_removed(path: Text)
  | folder_removed(path: Text)
  | folder_vanished(path: Text)  // A look missed it, so it may only have been renamed.

type Departure = moved(move: Int, is_folder: Bool) | removed | vanished

data Mark { departure: Departure, order: Int, look: Int }

// Where something was, just after the event of this order.
data Position { path: Text, order: Int }

// It counts looks and events, since the clock can stand still or be set back.
pub type Trail {
  pub readonly look: Int = 0,  // the look that will see the results of the latest events
  last_order: Int = 0,
  marks: Map<Text, List<Mark>> = Map(),  // oldest first
  arrivals: Map<Int, Position> = Map(),  // by the move's number
  into_new_folders: Set<Int> = Set(),
}
  // Each path's marks are in order, so they can be searched by halves.
  claim @last_order >= 0
  claim every _, marks in @marks {
    every mark in marks { 0 < mark.order <= @last_order and mark.look <= @look }
  }
  claim every _, marks in @marks { are_in_order(marks) }

pub Trail is Bytes

pub fn Trail.new() -> Trail { Trail {} }

pub fn Trail.add(edit self, event: Event) {
  @last_order += 1
  match event {
    :moved_away(path, move, is_folder) => @mark(path, :moved(move, is_folder))
    :moved_here(path, move) => {
      @arrivals[move] = Position { path, order: @last_order }
      _ = @into_new_folders.swap_remove(move)
    }
    :into_new_folder(move) => @into_new_folders.add(move)
    :folder_made(_, _) | :file_made(_) | :file_removed(_) => {}
    :folder_removed(path) => @mark(path, :removed)
    :folder_vanished(path) => @mark(path, :vanished)
  }
}

fn Trail.mark(edit self, path: Text, departure: Departure) {
  proved require @last_order > 0

  @marks.get_or_insert(path, []).push(Mark { departure, order: @last_order, look: @look })
}

pub fn Trail.end_look(edit self) { @look += 1 }

// Whether a file went with its folder, given the look that missed it from `path` and the one that
// found it replaced. A folder that can't be followed may only have been renamed, so it doesn't take
// a file that had been replaced already.
pub fn Trail.went_with_folder(self, path: Text, missed_in: Int, replaced_in: Int?) -> Bool {
  claim if @shows_plain_removal(path, missed_in) { result }
  claim if @is_quiet(path, missed_in) { not result }

  last_chance = max(missed_in, replaced_in else @look)
  for folder in names.folders_above(path) {
    marks = @marks.get(folder) else continue
    if marks.any(mark => mark.departure is :vanished and missed_in <= mark.look <= last_chance) {
      return true
    }
  }

  match @follow(path, missed_in).end {
    :in_folder | :moved_out => false
    :folder_removed => true
    :folder_moved_out(look) => look <= last_chance
  }
}

// Whether the first thing to befall a path, since that look, was its own move into a new folder.
pub fn Trail.was_set_aside(self, path: Text, look: Int) -> Bool {
  claim if @shows_plain_removal(path, look) { not result }

  if @into_new_folders.is_empty() { return false }
  (_, mark) = @next_departure(Position { path, order: 0 }, look) else return false
  mark.departure is :moved(move, false) and @into_new_folders.has(move)
}

// Where a file was itself moved, if that was heard by the look after the one that missed it. A
// later move may be of the next file to have the path.
pub fn Trail.destination(self, path: Text, missed_in: Int) -> Text? {
  claim if @shows_plain_removal(path, missed_in) { result is none }

  (_, mark) = try @next_departure(Position { path, order: 0 }, missed_in)
  :moved(move, false) = mark.departure else return none
  if mark.look - 1 <= missed_in { @arrivals.get(move)?.path } else { none }
}

// Whether a folder above a path has been removed since that look, and neither it nor they have
// moved.
pub spec fn Trail.shows_plain_removal(self, path: Text, look: Int) -> Bool {
  has_moved = any place, marks in @marks {
    is_at_or_above(place, path)
      and any mark in marks { mark.look >= look and mark.departure is :moved(_, _) }
  }

  not has_moved and any place, marks in @marks {
    is_at_or_above(place, path)
      and any mark in marks { mark.look >= look and mark.departure is :removed }
  }
}

// Whether nothing has happened to a path or a folder above it since that look.
pub spec fn Trail.is_quiet(self, path: Text, look: Int) -> Bool {
  every place, marks in @marks {
    if is_at_or_above(place, path) {
      every mark in marks { mark.look < look }
    }
  }
}

spec fn is_at_or_above(place: Text, path: Text) -> Bool {
  place == path or names.is_above(place, path)
}

// How often a folder has been missed, or found replaced, in this look and those after it.
pub fn Trail.times_vanished(self, folder: Str, first_look: Int) -> Int {
  marks = @marks.get(folder) else return 0
  marks.count(mark => mark.departure is :vanished and mark.look >= first_look)
}

// Where the moves have taken whatever had a path.
pub data Route {
  path: Text,
  moves: List<Int> = [],  // the order of each
  has_folder_move: Bool = false,
  end: End = :in_folder,
}

pub type End = in_folder | moved_out | folder_removed | folder_moved_out(look: Int)

// After a save, this follows the new version, which stands for the old one.
pub fn Trail.follow(self, path: Text, first_look: Int) -> Route {
  claim if @shows_plain_removal(path, first_look) { result.end is :folder_removed }
  claim if @is_quiet(path, first_look) { result.end is :in_folder }

  var route = Route { path }
  loop {
    invariant if @shows_plain_removal(path, first_look) or @is_quiet(path, first_look) {
      route.path == path and route.moves.is_empty()
    }

    position = Position { path: route.path, order: route.moves.last() else 0 }
    (place, mark) = @next_departure(position, first_look) else return route
    :moved(move, is_folder) = mark.departure else return Route { ..route, end: :folder_removed }
    arrival = @arrivals.get(move) else return Route {
      ..route,
      end: if is_folder { :folder_moved_out(mark.look) } else { :moved_out },
    }

    route.path = "{arrival.path}{route.path.trim_prefix(place)}"
    if is_folder { route.has_folder_move = true }

    // A move's number may be used again after a reboot.
    route.moves.push(max(arrival.order, mark.order))
  }
}

// Returns the next move or removal of a path or of a folder above it, and which one that was.
fn Trail.next_departure(self, position: Position, first_look: Int) -> (Text, Mark)? {
  claim if result is some((place, mark)) {
    is_at_or_above(place, position.path)
      and @marks.get(place) is some(marks)
      and marks.has(mark)
      and mark.is_departure_after(first_look, position.order)
  }

  // None is missed, and none is earlier.
  claim every place, marks in @marks {
    every mark in marks {
      if is_at_or_above(place, position.path)
          and mark.is_departure_after(first_look, position.order) {
        result is some((_, next)) and next.order <= mark.order
      }
    }
  }

  places = [position.path] + names.folders_above(position.path)
  prove every place: Text { places.has(place) == is_at_or_above(place, position.path) }
  var earliest: (Text, Mark)? = none
  for at, place in places {
    invariant every done in places[..at] {
      if @marks.get(done) is some(marks) {
        every mark in marks {
          if mark.is_departure_after(first_look, position.order) {
            earliest is some((_, next)) and next.order <= mark.order
          }
        }
      }
    }

    marks = @marks.get(place) else continue
    mark = first_departure(marks, first_look, position.order) else continue
    if earliest is some((_, other)) and other.order <= mark.order { continue }
    earliest = (place, mark)
  }

  earliest
}

fn first_departure(marks: [Mark], look: Int, order: Int) -> Mark? {
  proved require are_in_order(marks)
  claim if result is some(mark) { marks.has(mark) and mark.is_departure_after(look, order) }
  claim every mark in marks {
    if mark.is_departure_after(look, order) { result is some(first) and first.order <= mark.order }
  }

  proof every_pair_is_in_order(marks)
  start = marks.partition_point(mark => mark.look < look or mark.order <= order)
  marks[start..].first_where(mark => mark.departure is not :vanished)
}

spec fn Mark.is_departure_after(self, look: Int, order: Int) -> Bool {
  @look >= look and @order > order and @departure is not :vanished
}

spec fn are_in_order(marks: [Mark]) -> Bool {
  every at in 1..marks.size {
    marks[at - 1].order <= marks[at].order and marks[at - 1].look <= marks[at].look
  }
}

proof fn every_pair_is_in_order(marks: [Mark]) {
  require are_in_order(marks)
  claim every later in 0..marks.size {
    every earlier in 0..later {
      marks[earlier].order <= marks[later].order and marks[earlier].look <= marks[later].look
    }
  }
}

// Whether it still has all the marks that an earlier trail had from that look on.
pub spec fn Trail.remembers(self, earlier: Trail, look: Int) -> Bool {
  every place, marks in earlier.marks {
    every mark in marks {
      mark.look < look or (@marks.get(place) is some(kept) and kept.has(mark))
    }
  }
}

pub fn Trail.forget_before(edit self, look: Int) {
  claim @remembers(old self, look)

  var moves = Set<Int>()
  for _, edit marks in @marks {
    proof every_pair_is_in_order(marks)
    marks.retain(mark => mark.look >= look)
    for mark in marks {
      if mark.departure is :moved(move, _) { moves.add(move) }
    }
  }

  @marks.retain((_, marks) => not marks.is_empty())
  @arrivals.retain((move, _) => moves.has(move))
  @into_new_folders.retain(move => moves.has(move))
}
