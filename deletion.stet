// Decides which records can be deleted or removed, and plans their deletion.

part of provisional

// Refuses to delete a record that would be left with a live referrer.
fn Records.check_unreferenced(self, going: Set<RecordKey>) fails Refusal {
  claim if fails {
    fails :still_needed(held) and any key in going { @is_kept_by(key, held, going) }
  } else {
    every key in going {
      every referrer: RecordKey { not @is_kept_by(key, referrer, going) }
    }
  }

  for key in going {
    invariant every done in going {
      _rest.has(done) or every referrer: RecordKey { not @is_kept_by(done, referrer, going) }
    }

    for referrer in @shelf.mentioning(key) {
      if not going.has(referrer) and not @is_deleted(referrer) { fail :still_needed(referrer) }
    }
  }
}

// Marks those of the records that the server may have, in order. The others aren't to be replaced.
fn Records.plan_deletion(self, going: [RecordKey]) -> Plan<T> fails Refusal {
  claim if fails {
    fails :exhausted and @last_revision + going.size > Size.largest()
  } else {
    @plans_deletion(result, going)
  }

  var plan = Plan<T> { replacements: Map(), last_revision: @last_revision }
  for at, key in going {
    invariant @plans_deletion(plan, going[..at]) and plan.last_revision <= @last_revision + at

    record = @shelf.records[key]
    if not record.may_be_on_server() { continue }
    if plan.last_revision == Size.largest() { fail :exhausted }
    plan.put(record.deleted_at(plan.last_revision + 1))
  }

  plan
}

// Refuses to remove a record that isn't created yet, if one that depends on it would stay.
fn Records.check_unneeded(self, key: RecordKey, going: Set<RecordKey>) fails Refusal {
  claim succeeds == @can_go(key, going)
  claim if fails refusal {
    refusal is :still_needed(held) and @needs(held, key) and not going.has(held)
  }

  if @shelf.records[key].is_created() { return }
  for dependent in @dependents(key) {
    if not going.has(dependent) { fail :still_needed(dependent) }
  }
}
