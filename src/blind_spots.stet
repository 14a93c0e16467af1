// The paths that couldn't be read. A change that's found there may be from before the last look.
import bytes { Bytes }
import ./names
import ./verdict { Period }

pub type BlindSpots { last_read: Map<Text, Moment> = Map() }

pub BlindSpots is Bytes

pub fn BlindSpots.new() -> BlindSpots { BlindSpots {} }

// Stretches a look's period back to the last look that could read this path.
pub fn BlindSpots.period_at(self, path: Text, period: Period) -> Period {
  claim result.until == period.until
  claim result.since == period.since or any place, time in @last_read {
    (place == path or names.is_above(place, path)) and result.since == time
  }

  if @last_read.is_empty() { return period }
  var since = period.since
  for place in [path] + names.folders_above(path) {
    if @last_read.get(place) is some(time) { since = min(since, time) }
  }

  Period { since, until: period.until }
}

// Notes a look that read all of `scopes` but the `unreadable` paths.
pub fn BlindSpots.note_look(edit self, scopes: [Text], unreadable: Set<Text>, period: Period) {
  var last_read = Map.of(unreadable.keys(), path => (copy path, @period_at(path, period).since))
  if not @last_read.is_empty() {
    tried = Set.of(scopes)
    for path, time in @last_read {
      if not tried.has(path) and not names.is_below_any(path, tried) { last_read[path] = time }
    }
  }

  @last_read = last_read
}
