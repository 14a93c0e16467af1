// The files that a run has been told to ignore.
part of ledger

// No pattern chooses the watched folder itself.
pub fn Ledger.ignores(self, path: Str) -> Bool {
  not @ignoring.is_empty() and not path.is_empty() and patterns.choose(@ignoring, path)
}

// Takes a run's patterns in place of the last one's.
pub fn Ledger.ignore(edit self, take litter: List<Pattern>) { @ignoring = litter }
