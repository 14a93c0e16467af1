// Folders that have ACLs. The simulated disk can't store them, so test/acls.sh has the rest.
import file_details
import io
import system { FakeDisk }
import unix
import ./keeper { Keeper }
import ./ledger { Ledger, Timing }
import ./restore { Outcome }
import ./store { Location, Store }
import ./survey

with Fs, Disk, FileInfo, FileControl = FakeDisk.new(), Process = unix.FakeProcess.new()

fn location() -> Location { Location { folder: "photos", store_in: "photos" } }

fn scan() {
  var keeper = Keeper.start(location(), Timing { settle: 2s, gap: 30s }, none, 0, [])
  keeper.look_everywhere()
  keeper.finish()
}

fn restore_vases() -> List<Outcome> {
  store = Store.open(location())
  ledger = Ledger.load(store)
  restore.bring_back(store, ledger, survey.incidents(store, ledger)[0].files, [], Set())
}

// What the disk says when it's asked for one of a folder's two ACLs.
type Answer = absent | unsupported | own | inherited | failure

fn Answer.give(self) {
  FileInfo.get_attribute.answer_next(match self {
    :absent => :failed(:missing)
    :unsupported => :failed(:unsupported)
    :own => :ok(copy "own".bytes)
    :inherited => :ok(copy "inherited".bytes)
    :failure => :failed(:other)
  })
}

fn Answer.is_none(self) -> Bool { self is :absent | :unsupported }

test "unless a folder is sure to have the ACLs that were seen on it, it's private and is named" {
  seen = [each(Answer.absent, :unsupported, :own, :failure), each(Answer.absent, :own)]
  found = [each(Answer.absent, :inherited, :failure), each(Answer.absent, :inherited)]
  io.make_folders("photos/vases")
  io.save("photos/vases/a.tif", "old")
  file_details.chmod("photos/vases", 0o770)
  seen[0].give()
  if seen[0] is not :failure { seen[1].give() }
  scan()
  io.remove_tree("photos/vases")
  scan()

  for answer in found { answer.give() }
  outcomes = restore_vases()

  // This disk refuses to set any ACL.
  needs_nothing = (seen[..] + found).all(answer => answer.is_none())
  mode = file_details.metadata("photos/vases", false)?.mode
  expect (mode, outcomes.size) == if needs_nothing { (0o770, 1) } else { (0o700, 2) }
  expect io.read_text("photos/vases/a.tif") == "old"
}

test "a folder that can't be read for a while keeps the ACLs that were last seen" {
  io.make_folders("photos/vases")
  for answer in [Answer.own, :absent] { answer.give() }
  scan()
  earlier = Ledger.load(Store.open(location())).folder_access("vases")?.acls
  Answer.failure.give()
  scan()
  expect earlier is some(:seen(_))
  expect Ledger.load(Store.open(location())).folder_access("vases")?.acls == earlier
}
