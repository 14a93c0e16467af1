// The latest moves, and the folders that have gone. A look at the disk can't show that a folder was
// removed if another already has its name.
import bytes { Bytes }
import ./names

// The two halves of a move have the same number. One out of the watched folder has only the first.
pub type Event =
  | moved_away(path: Text, move: Int, is_folder: Bool)
  | moved_here(path: Text, move: Int)
  | folder_removed(path: Text)
  | folder_vanished(path: Text)  // A look missed it, so it may only have been renamed.

type Departure = moved(move: Int, is_folder: Bool) | removed | vanished

data Mark { departure: Departure, order: Int, look: Int }

// Where something was, just after the event of this order.
data Position { path: Text, order: Int }

// It counts looks and events, since the clock can stand still or be set back.
pub type Trail {
  pub readonly look: Int = 0,  // the look that will see the results of the latest events
  last_order: Int = 0,
  marks: Map<Text, List<Mark>> = Map(),  // oldest first
  arrivals: Map<Int, Position> = Map(),  // by the move's number
}

pub Trail is Bytes

pub fn Trail.new() -> Trail { Trail {} }

pub fn Trail.add(edit self, event: Event) {
  @last_order += 1
  match event {
    :moved_away(path, move, is_folder) => @mark(path, :moved(move, is_folder))
    :moved_here(path, move) => @arrivals[move] = Position { path, order: @last_order }
    :folder_removed(path) => @mark(path, :removed)
    :folder_vanished(path) => @mark(path, :vanished)
  }
}

fn Trail.mark(edit self, path: Text, departure: Departure) {
  @marks.get_or_insert(path, []).push(Mark { departure, order: @last_order, look: @look })
}

pub fn Trail.end_look(edit self) { @look += 1 }

// Whether a file went with its folder, given the look that missed it from `path` and the one that
// found it replaced. A folder that can't be followed may only have been renamed, so it doesn't take
// a file that had been replaced already.
pub fn Trail.went_with_folder(self, path: Text, missed_in: Int, replaced_in: Int?) -> Bool {
  last_chance = max(missed_in, replaced_in else @look)
  for folder in names.folders_above(path) {
    marks = @marks.get(folder) else continue
    if marks.any(mark => mark.departure is :vanished and missed_in <= mark.look <= last_chance) {
      return true
    }
  }

  match @follow(path, missed_in).end {
    :in_folder | :moved_out => false
    :folder_removed => true
    :folder_moved_out(look) => look <= last_chance
  }
}

// How often a folder has been missed, or found replaced, in this look and those after it.
pub fn Trail.times_vanished(self, folder: Str, first_look: Int) -> Int {
  marks = @marks.get(folder) else return 0
  marks.count(mark => mark.departure is :vanished and mark.look >= first_look)
}

// Where the moves have taken whatever had a path.
pub data Route {
  path: Text,
  moves: List<Int> = [],  // the order of each
  has_folder_move: Bool = false,
  end: End = :in_folder,
}

pub type End = in_folder | moved_out | folder_removed | folder_moved_out(look: Int)

// After a save, this follows the new version, which stands for the old one.
pub fn Trail.follow(self, path: Text, first_look: Int) -> Route {
  var route = Route { path }
  loop {
    position = Position { path: route.path, order: route.moves.last() else 0 }
    (place, mark) = @next_departure(position, first_look) else return route
    :moved(move, is_folder) = mark.departure else return Route { ..route, end: :folder_removed }
    arrival = @arrivals.get(move) else return Route {
      ..route,
      end: if is_folder { :folder_moved_out(mark.look) } else { :moved_out },
    }

    route.path = "{arrival.path}{route.path.trim_prefix(place)}"
    if is_folder { route.has_folder_move = true }

    // A move's number may be used again after a reboot.
    route.moves.push(max(arrival.order, mark.order))
  }
}

// Returns the next move or removal of a path or of a folder above it, and which one that was.
fn Trail.next_departure(self, position: Position, first_look: Int) -> (Text, Mark)? {
  places = [position.path] + names.folders_above(position.path)
  departures = places.filter_map(place => {
    marks = try @marks.get(place)
    start = marks.partition_point(mark => mark.look < first_look or mark.order <= position.order)
    next = try marks[start..].first_where(mark => mark.departure is not :vanished)
    (copy place, copy next)
  })

  departures.min_by(((_, mark)) => mark.order)
}

pub fn Trail.forget_before(edit self, look: Int) {
  var moves = Set<Int>()
  for _, edit marks in @marks {
    marks.retain(mark => mark.look >= look)
    for mark in marks {
      if mark.departure is :moved(move, _) { moves.add(move) }
    }
  }

  @marks.retain((_, marks) => not marks.is_empty())
  @arrivals.retain((move, _) => moves.has(move))
}
