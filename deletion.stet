// Decides which records can be deleted, and keeps new references away from those that are.

part of provisional

fn Records.is_deleted(self, key: RecordKey) -> Bool {
  @shelf.records.get(key) is some(record) and record.is_deleted()
}

// Refuses to delete a record that would be left with a live referrer.
fn Records.check_unreferenced(self, going: Set<RecordKey>) fails Refusal {
  claim if fails {
    fails :still_needed(held) and any key in going { @is_kept_by(key, held, going) }
  } else {
    every key in going {
      every referrer: RecordKey { not @is_kept_by(key, referrer, going) }
    }
  }

  for key in going {
    invariant every done in going {
      _rest.has(done) or every referrer: RecordKey { not @is_kept_by(done, referrer, going) }
    }

    for referrer in @shelf.mentioning(key) {
      if not going.has(referrer) and not @is_deleted(referrer) { fail :still_needed(referrer) }
    }
  }
}

// Marks those of the records that the server may have, in order. The others aren't to be replaced.
fn Records.plan_deletion(self, going: [RecordKey]) -> Plan<T> fails Refusal {
  claim if fails {
    fails :exhausted and @last_revision + going.size > Size.largest()
  } else {
    @plans_deletion(result, going)
  }

  var plan = Plan<T> { replacements: Map(), last_revision: @last_revision }
  for at, key in going {
    invariant @plans_deletion(plan, going[..at]) and plan.last_revision <= @last_revision + at

    record = @shelf.records[key]
    if not record.may_be_on_server() { continue }
    if plan.last_revision == Size.largest() { fail :exhausted }
    plan.put(record.deleted_at(plan.last_revision + 1))
  }

  plan
}

// Refuses a key that names a deleted record, or is built from the provisional key of one.
fn Records.check_live(self, key: RecordKey) fails Refusal {
  claim if fails {
    fails :deleted(held) and @names_deleted(key, held)
  } else {
    @has_live_parts(key) and every deleted: RecordKey { not @names_deleted(key, deleted) }
  }

  if @is_deleted(key) { fail :deleted(key) }
  for provisional in key.provisional_keys() {
    if @is_deleted(provisional) { fail :deleted(provisional) }
  }
}
