// The patterns that choose files by their paths.

pub type Pattern {
  typed: Text,
  parts: List<List<Char>>,  // one for each name, in lower case
  starts_at_top: Bool,
}

pub Pattern is Shown, FromText {
  misfit = "can't be empty"

  fn text(self) -> Text { @typed }

  fn read(typed: Str) -> Pattern? {
    var body = typed
    while body.strip_suffix("/") is some(shorter) { body = shorter }
    if body.is_empty() { return none }
    parts = folded_names(body.trim_prefix("/")).map(part => without_repeated_stars(part))
    Pattern { typed, parts, starts_at_top: body.has('/') }
  }
}

fn folded_names(path: Str) -> List<List<Char>> {
  path.lower_ascii().split('/').map(name => name.char_list())
}

// With no two stars in a row, a name's length limits the work, however long the pattern is.
fn without_repeated_stars(part: [Char]) -> List<Char> {
  var kept = List<Char>()
  for symbol in part {
    if symbol != '*' or kept.last() != '*' { kept.push(symbol) }
  }

  kept
}

fn Pattern.chooses(self, names: [List<Char>]) -> Bool {
  if not @starts_at_top { return names.any(name => matches(@parts[0], name)) }
  if @parts.size > names.size { return false }
  for at, part in @parts {
    if not matches(part, names[at]) { return false }
  }

  true
}

// After a mismatch, only the latest star takes more. It can take whatever an earlier one could.
fn matches(part: [Char], name: [Char]) -> Bool {
  var in_part = 0, in_name = 0
  var after_star: (Int, Int)? = none
  while in_name < name.size {
    symbol = part.get(in_part)
    if symbol == '*' {
      in_part += 1
      after_star = (in_part, in_name)
    } else if symbol == '?' or symbol == name[in_name] {
      in_part += 1
      in_name += 1
    } else {
      (resume, taken_to) = after_star else return false
      in_part = resume
      in_name = taken_to + 1
      after_star = (in_part, in_name)
    }
  }

  part[in_part..].all(symbol => symbol == '*')
}

// Whether any of the patterns chooses a path. If there are none, nothing is left out.
pub fn choose(patterns: [Pattern], path: Str) -> Bool {
  if patterns.is_empty() { return true }
  names = folded_names(path)
  patterns.any(pattern => pattern.chooses(names))
}

// Returns the patterns that choose none of the paths.
pub fn unused(patterns: [Pattern], paths: [Text]) -> List<Pattern> {
  var left: List<Pattern> = copy patterns
  for path in paths {
    if left.is_empty() { break }
    names = folded_names(path)
    left.retain(pattern => not pattern.chooses(names))
  }

  left
}
