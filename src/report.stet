// What the commands print.
import printf
import ./ledger { Ledger }

pub fn status(ledger: Ledger, is_watched: Bool) {
  Console.print("watcher: {if is_watched { "running" } else { "not running" }}")
  Console.print(
    "protected: {files(ledger.records.count((_, record) => record.state is :named(_)))}"
  )
  for (path, reason) in ledger.problems.pairs() {
    Console.print("not protected: {shown(path)}: {reason}")
  }
}

fn files(count: Int) -> Text { count.with_noun("file", "files") }

// Anyone can name a file, so a name mustn't be able to add a line or control the terminal.
fn shown(path: Str) -> Text { printf.replace_control_chars(path) }
