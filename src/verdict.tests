fn at(time: Duration) -> Moment { Moment.from_seconds(1_800_000_000) + time }
fn lost(path: Str, time: Duration) -> LostName { LostName { path, at: at(time) } }

test "a file is replaced only by a newly written one" {
  evidence = Evidence { last: lost("a.tif", 0s) }
  expect judge(evidence, 2s) == :deleted
  expect judge(Evidence { ..evidence, last_succession: :taken }, 2s) == :deleted
  expect judge(Evidence { ..evidence, last_succession: :saved }, 2s) == :leftover("a.tif")
}

fn renamed_from(path: Str, succession: Succession) -> FormerEvidence {
  FormerEvidence { name: lost(path, 0s), succession, order: :replaced_first }
}

fn set_aside(name: Str, time: Duration, former_succession: Succession) -> Verdict {
  judge(Evidence { last: lost(name, time), former: renamed_from("a.tif", former_succession) }, 2s)
}

test "an original that's set aside during a save is a leftover, and one that's kept isn't" {
  expect set_aside("x7Fq2", 1s, :saved) == :leftover("a.tif")
  expect set_aside("a.tif~", 900h, :taken) == :leftover("a.tif")
  expect set_aside("a-original.tif", 3s, :saved) == :deleted
}

test "an original whose save failed is a deletion" {
  expect set_aside("a.tif~", 1s, :vacant) == :deleted
}

test "an editor's own file is a leftover, unless it's old or its folder went too" {
  name = each("v/.a.swp", "v/~$list.docx", "v/.~lock.list.odt#", "v/WRL0001.TMP", "v/4913")
  evidence = Evidence { last: lost(name, 0s), arrived: at(-8h) }
  expect judge(evidence, 2s) == :leftover(name)
  expect judge(Evidence { ..evidence, arrived: at(-25h) }, 2s) == :deleted
  expect judge(Evidence { ..evidence, arrived: none }, 2s) == :deleted
  expect judge(Evidence { ..evidence, is_folder_gone: true }, 2s) == :deleted
}

test "a photograph that has only just arrived is still a deletion" {
  name = each("a.tif", "a.tmp/b.tif", "~$/b.tif", "4913.tif")
  expect judge(Evidence { last: lost(name, 0s), arrived: at(0s) }, 2s) == :deleted
}

test "a file is newly written if it has just arrived or has just been written to" {
  expect is_newly_written(at(-1s), at(-9000h), at(0s))
  expect is_newly_written(at(-1h), at(-1s), at(0s))
  expect not is_newly_written(at(-1h), at(-1h), at(0s))
  expect not is_newly_written(at(-1h), at(9000h), at(0s))  // The camera's clock was wrong.
  expect not is_newly_written(none, at(0s), at(0s))
}

test "a displaced file is a deletion, unless it's an editor's backup that the next one replaced" {
  evidence = Evidence { last: lost("a.tif~", 0s), last_succession: :displaced, arrived: at(-1h) }
  renamed = Evidence { ..evidence, former: renamed_from("a.tif", :saved) }
  expect judge(evidence, 2s) == :leftover("a.tif~") and judge(renamed, 2s) == :leftover("a.tif")
  expect judge(Evidence { ..evidence, last: lost("a.tmp", 0s) }, 2s) == :deleted
  expect judge(Evidence { ..renamed, last: lost("b.tif", 0s) }, 2s) == :deleted
  expect judge(Evidence { ..renamed, former: renamed_from("a.tif", :vacant) }, 2s) == :deleted
}

test "a save that was hidden outweighs the folder's removal, but not the loss of another name" {
  evidence = Evidence { last: lost("new/a.tif", 1s), went_with_folder: true }
  former = FormerEvidence { ..renamed_from("a.tif", :saved), was_briefly_aside: true }
  (hidden, path) = each(
    (Evidence { ..evidence, saved_as: "b.tif" }, "b.tif"),
    (Evidence { ..evidence, last_succession: :saved, was_briefly_aside: true }, "new/a.tif"),
    (Evidence { ..evidence, former }, "a.tif"),
  )
  expect judge(hidden, 2s) == :leftover(path)
  expect judge(Evidence { ..hidden, has_unsaved_alias: true }, 2s) == :deleted
}

test "a sheltered file is a leftover only if it may be a backup, and a file has its name" {
  (path, was_leftover, succession) =
    (each("old/a.tif", "a.tif~"), each(true, false), each(Succession.all))
  shelter = Shelter { path, was_leftover }
  evidence = Evidence { last: lost("a.tif", 0s), last_succession: succession, shelter }
  is_leftover = (was_leftover or path == "a.tif~") and succession is :saved | :taken
  expect judge(evidence, 2s) == if is_leftover { :leftover("a.tif") } else { :deleted }
  expect judge(Evidence { ..evidence, went_with_folder: true }, 2s) == :deleted
}
