// The command line.
import cli
import io
import ./holder { Holder }
import ./store { Store }
import ./tree { Inode }

// Holds spare hard links to a folder's files, so that deletions can be undone.
data Options { command: Command }

type Command =
  | scan(folder: cli.File)  // look through the folder once, and exit

Options is cli.Cli { command as "COMMAND" }

fn scan(store: Store) -> u8 {
  var holder = Holder.load(store)
  for (path, sighting) in tree.explore(store.top, "") {
    if sighting is :file(details) { _ = holder.hold(store, path, Inode.of(details)) }
  }

  store.sync_spares()
  0
}

fn run(options: Options) -> u8 {
  match options.command {
    :scan(folder) => scan(Store.create(folder.path()))
  }
}

fn main() -> u8 {
  options = cli.read<Options>("safetynet") catch e { return cli.report(e) }
  run(options) catch e { io.report(1, "safetynet: {e}") }
}
