// Commands that choose files by patterns.
import server/scenarios { CommandResult, run_command }
import ./scenes { with_two_incidents }

test "show prints the whole summary, and then just the chosen files" with scenarios {
  (first, second) = ("vases/IMG_1.tif", "vases/IMG_2.tif")
  (bracketed, detail) = ("vases/a[1].tif", "vases/detail/IMG_1.TIF")
  cases: List<(Str, List<Str>)> = [
    ("detail", [detail]),
    ("vases/detail/", [detail]),
    ("/vases/*/*.tif", [detail]),
    ("a[1].tif", [bracketed]),
    ("vases/IMG_?.tif", [first, second]),
    ("vases/*", [first, second, bracketed, detail]),
    ("detail --only img_1.*", [first, detail]),
    ("IMG", []),
    ("/detail", []),
    ("pots", []),
  ]
  with_two_incidents(
    _ => for (pattern, paths) in cases {
      outcome = run_command("show photos 1 --only {pattern}")
      lines = outcome.stdout.lines()
      expect lines[0].ends_with("  4 files deleted from vases (20 B)")
      expect lines[1..].map(line => copy line) == paths.map(path => "  deleted: {path} (5 B)")
      expect outcome.exit_code == if paths.is_empty() { 1 } else { 0 }
      expect outcome.stderr.contains(pattern) == paths.is_empty()
    }
  )
}

test "an empty pattern is a wrong command line" with scenarios {
  with_two_incidents(
    _ => for option in ["--only=", "--only /"] {
      outcome = run_command("show photos 1 {option}")
      expect (outcome.exit_code, outcome.stdout) == (2, "")
    }
  )
}
