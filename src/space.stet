// Removes the spares that there's no room for, and those of litter.
part of keeper

// Returns false, and drops nothing, if another run is using the spares.
fn Keeper.apply_budget(edit self, wait: Duration) -> Bool {
  claim before dismissals.load { Store.lock_spares returned _ }

  // Nothing is dropped until the dismissals have been read. When a deletion that isn't among them
  // is dropped, every dismissed file has been already.
  claim before Store.remove_spare(_, id) {
    last dismissals.load returned recorded
      and if survey.kind_of(old @ledger, id) == :deletion
          and not is_dismissed(old @ledger, recorded, id) {
            every other, _ in (old @ledger).records {
              not is_dismissed(old @ledger, recorded, other) or is_dropped(other)
            }
          } else {
            true
          }
  }

  _lock = @store.lock_spares(wait) catch io.Error { reason: :busy, .. } { return false }
  @take_dismissals()
  @make_room()
  true
}

// Settling takes them in. It also reports any failure to read them, at least once a minute.
pub fn Keeper.has_new_dismissals(self) -> Bool {
  (dismissals.version(@store) != @dismissals_version) catch _ { false }
}

// The spares have to be locked, or it might find a dismissal that's about to fail and be undone.
fn Keeper.take_dismissals(edit self) {
  @dismissals_version = dismissals.version(@store)
  recorded = dismissals.load(@store)
  if not recorded.any(dismissal => @ledger.lacks(dismissal)) { return }
  dismissals.sync(@store)
  @ledger.dismiss(recorded)
  @has_unsaved_changes = true
}

fn Keeper.make_room(edit self) {
  // It never drops a file that has a name or awaits its verdict.
  claim before Store.remove_spare(_, id) { survey.kind_of(old @ledger, id) is not none }

  // When a deletion's spare is removed, every leftover's has gone already, whatever has failed.
  claim before Store.remove_spare(_, id) {
    if survey.kind_of(old @ledger, id) == :deletion {
      every other, record in (old @ledger).records {
        record.state is not :leftover(_) or is_dropped(other)
      }
    }
  }

  // It removes only what's chosen, from what's measured and for the budget that was set.
  claim before Store.remove_spare(_, id) {
    last budget.choose_drops returned drops and drops.any(file => file.id == id)
  }

  claim before budget.choose_drops(held, limit, _) {
    last survey.usage returned measured
      and held == measured.held
      and ((old @ledger).budget is none or limit == (old @ledger).budget)
  }

  // While the budget isn't known, no deletion is dropped.
  claim before Store.remove_spare(_, id) {
    (old @ledger).budget is not none or survey.kind_of(old @ledger, id) == :leftover
  }

  claim if names_add_up(old @ledger.entries, old @ledger.records) {
    names_add_up(@ledger.entries, @ledger.records)
  }

  // It removes all that's chosen.
  claim if succeeds {
    any budget.choose_drops(_, _, _) returned drops {
      every file in drops { is_dropped(file.id) }
    }
  }

  usage = survey.usage(@store, @ledger)
  shortfall = max(@keep_free - @store.free_bytes(), 0)
  limit = @ledger.budget else budget.total(usage.held)
  drops = budget.choose_drops(usage.held, limit, shortfall)

  // After a failure or a crash here, the spares that were removed are found to have vanished.
  for at, file in drops {
    invariant every done in drops[..at] { is_dropped(done.id) }

    // Every leftover comes before the first deletion.
    prove if file.kind is :deletion {
      every other in usage.held { other.kind is :deletion or drops[..at].has(other) }
    }

    @holder.release(@store, file.id)
    if @ledger.records[file.id].state is :lost(name, incident) {
      Log.line("incident {incident}: dropped {name.path} to keep to the budget")
    }
  }

  unheld = usage.vanished + drops.map(file => file.id)
  @ledger.forget(unheld)
  if not unheld.is_empty() { @has_unsaved_changes = true }
}

spec fn is_dismissed(ledger: Ledger, recorded: [Dismissal], id: FileId) -> Bool {
  ledger.records.get(id)?.state is some(:lost(name, _)) and recorded.has(:file(id, name.at))
}

spec fn is_dropped(id: FileId) -> Bool {
  Store.remove_spare(id: id) returned _ or survey.has_no_spare(id)
}

// Returns false if another run is using the spares. After a failure, they're left for next time.
fn Keeper.release_litter(edit self, wait: Duration) -> Bool {
  claim before Store.remove_spare(_, id) {
    (old @ledger).records.get(id)?.state == :ignored and Store.lock_spares returned _
  }

  claim if names_add_up(old @ledger.entries, old @ledger.records) {
    names_add_up(@ledger.entries, @ledger.records)
  }

  litter = @ledger.ignored_files()
  if litter.is_empty() { return true }
  _lock = @store.lock_spares(wait) catch e {
    if e.reason is :busy { return false }
    Log.line("ignored files still have spares: {e}")
    return true
  }

  var released = List<FileId>()
  for id in litter {
    invariant every done in released { litter.has(done) }

    @holder.release(@store, id) catch e {
      Log.line("an ignored file still has a spare: {e}")
      continue
    }

    released.push(id)
  }

  @ledger.forget(released)
  if not released.is_empty() { @has_unsaved_changes = true }
  true
}
