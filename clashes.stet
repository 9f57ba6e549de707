// Refuses a confirmation that would give one key to records that mustn't be merged. In each check,
// moving has the keys that the change rewrites.

part of provisional

// Refuses a change that would give one key to two records that the server lacks.
fn Records.check_new_records_apart(self, moving: [RecordKey], change: Change) fails Refusal {
  proved require @moves_just(moving, change)

  claim if fails {
    fails :clash(shared) and @clash_at(shared, change.permanent)
  } else {
    every key: RecordKey { not @clash_at(key, change.permanent) }
  }

  var taken = Set<RecordKey>()
  for at, source in moving {
    invariant every key: RecordKey {
      taken.has(key) == any i in 0..at { @brings_new(moving[i], key, change.permanent) }
    }

    invariant every key in taken { not @is_only_local(key) }
    invariant every key: RecordKey {
      every i in 0..at {
        every j in 0..i {
          not (@brings_new(moving[i], key, change.permanent)
            and @brings_new(moving[j], key, change.permanent))
        }
      }
    }

    if not @is_only_local(source) { continue }
    moved = source.rewritten(change.permanent)
    prove moved != source and @brings_new(source, moved, change.permanent)
    prove if @is_only_local(moved) { @brings_new(moved, moved, change.permanent) }
    if @is_only_local(moved) or taken.has(moved) { fail :clash(moved) }
    taken.add(moved)
  }
}

// Refuses a change that would merge a deleted record with a live one, unless that already has the
// key and has no changes to lose.
fn Records.check_deletions_apart(self, moving: [RecordKey], change: Change) fails Refusal {
  proved require @moves_just(moving, change)

  claim if fails {
    fails :clash(shared)
      and @deletion_clash_at(shared, change.permanent)
      and @collide_at(shared, change.permanent)
  } else {
    every key: RecordKey { not @deletion_clash_at(key, change.permanent) }
  }

  for source in moving {
    resident = @shelf.records.get(source.rewritten(change.permanent)) else continue
    if records.is_deletion_clash(@is_deleted(source), resident.is_deleted(), resident.has_changes) {
      fail :clash(resident.key)
    }
  }
}

// Refuses a change that would merge a rejected creation with a record that the server has, which
// may be someone else's.
fn Records.check_rejections_apart(self, moving: [RecordKey], change: Change) fails Refusal {
  proved require @creation_of(change.placeholder.key()) != :rejected
  proved require @moves_just(moving, change)

  claim if fails {
    fails :rejected(held)
      and @would_revive(held, change.permanent)
      and any key: RecordKey { @collide_at(key, change.permanent) }
  } else {
    @revives_none(change.permanent)
  }

  // These are the new keys of the moving records that the server has. That's just the confirmed
  // record, since no call can send one whose key is only built from a provisional key. But
  // `restore` accepts a hand-made snapshot in which such a record counts as created, and then there
  // are more.
  confirmed = change.placeholder.key()
  var arriving = Set<RecordKey>()
  for at, source in moving {
    invariant every key: RecordKey {
      arriving.has(key) == any i in 0..at {
        key.is_rewrite_of(moving[i], change.permanent)
          and @shelf.records[moving[i]].creation_after(change.permanent) == :accepted
      }
    }

    invariant every key in arriving { @creation_of(key) != :rejected }

    if source != confirmed and @creation_of(source) != :accepted { continue }
    moved = source.rewritten(change.permanent)
    prove moved != source and moved.is_rewrite_of(moved, change.permanent)
    prove @brings(:accepted, moved, change.permanent)
    if @creation_of(moved) == :rejected { fail :rejected(moved) }
    arriving.add(moved)
  }

  prove every key in arriving { @brings(:accepted, key, change.permanent) }
  prove every key: RecordKey {
    if @brings(:accepted, key, change.permanent) {
      arriving.has(key) or @creation_of(key) == :accepted
    }
  }

  for at, source in moving {
    invariant every i in 0..at { not @would_revive(moving[i], change.permanent) }

    if @creation_of(source) != :rejected { continue }
    moved = source.rewritten(change.permanent)
    prove moved != source and moved.is_rewrite_of(moved, change.permanent)
    if arriving.has(moved) or @creation_of(moved) == :accepted { fail :rejected(source) }
  }

  prove every source, _ in @shelf.records { not @would_revive(source, change.permanent) } by {
    cases source.holds(change.placeholder)
  }
}
