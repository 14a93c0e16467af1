import system

fn pattern(typed: Str) -> Pattern { Pattern.read(typed) else panic("it's empty") }

fn chooses(typed: Str, path: Str) -> Bool { choose([pattern(typed)], path) }

expect Pattern.read(each("", "/", "///")) is none

expect chooses(
  each("img_1.*", "DETAIL", "vases//", "/vases", "/*/*/*.tif"),
  "vases/detail/IMG_1.TIF",
)

expect not chooses(
  each("IMG", "/detail", "v*f", "/*/*.tif", "vases?detail"),
  "vases/detail/IMG_1.TIF",
)

expect not chooses(each("./vases", "//vases", "vases//a", "vases/a/*"), "vases/a")

// Nothing else is special.
expect chooses("a[1].tif", "a[1].tif") and not chooses("a[1].tif", "a1.tif")
expect chooses(`a\*`, `a\b`) and not chooses(`a\*`, "a*")
expect chooses("*", each(".hidden", "two\nlines")) and not chooses("É", "é")

// A character may take several bytes, and a byte that isn't UTF-8 is one.
expect chooses("caf?", each("café", "caf€", system.decode_file_name(concat(["caf", [u8(0xe9)]]))))
expect not chooses("*??", "€")

test "no pattern takes long" {
  name = "a".repeat(255)
  expect not chooses("{"*a".repeat(100)}b", "{name}/{name}")
  expect not chooses("{"*".repeat(100_000)}b", name)
  expect not chooses("{"*/".repeat(100)}b", "{"a/".repeat(200)}a")
}

test "a pattern is unused only if it chooses none of the paths" {
  all = ["a", "*.tif", "b", "a/"].map(typed => pattern(typed))
  expect unused(all, ["c", "a/x.tif"]).map(left => left.text()) == ["b"]
  expect unused(all, []).size == 4
}

// The rules as the ticket words them, tried in every possible way.
fn plainly_matches(typed: [Char], text: [Char]) -> Bool {
  symbol = typed.first() else return text.is_empty()
  if symbol == '*' and plainly_matches(typed[1..], text) { return true }
  next = text.first() else return false
  match symbol {
    '*' => next != '/' and plainly_matches(typed, text[1..])
    '?' => next != '/' and plainly_matches(typed[1..], text[1..])
    else => next.lower_ascii() == symbol.lower_ascii() and plainly_matches(typed[1..], text[1..])
  }
}

fn plainly_chooses(typed: Str, path: Str) -> Bool {
  if typed.ends_with("/") { return plainly_chooses(typed.trim_suffix("/"), path) }
  if not typed.has('/') {
    return path.split('/').any(name => plainly_matches(typed.char_list(), name.char_list()))
  }

  plainly_matches(typed.trim_prefix("/").char_list(), path.char_list())
    or (path.cut_last('/') is (folder, some(_)) and plainly_chooses(typed, folder))
}

fn spellings(symbols: [Str], longest: Int) -> List<Text> {
  if longest == 0 { return [""] }
  shorter = spellings(symbols, longest - 1)
  [""] + symbols.flat_map(symbol => shorter.map(rest => "{symbol}{rest}"))
}

test "every short pattern chooses what the rules say" {
  paths = spellings(["A", "é", "/"], 5).filter(path => not "/{path}/".contains("//"))
  for typed in spellings(["a", "é", "*", "?", "/"], 5) {
    parsed = Pattern.read(typed) else continue
    for path in paths {
      expect (typed, path, choose([parsed], path)) == (typed, path, plainly_chooses(typed, path))
    }
  }
}
