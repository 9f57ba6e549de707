// The words for claims about deleting, removing and clearing records.

part of provisional

// Whether this is the present key of one of these records, which isn't deleted yet.
spec fn Records.is_to_delete(self, key: RecordKey, unwanted: [RecordKey]) -> Bool {
  not @is_deleted(key) and any each in unwanted { key.is_rewrite_of(each, @confirmed) }
}

// Whether a live record that isn't going mentions this key.
spec fn Records.is_kept_by(
  self,
  key: RecordKey,
  referrer: RecordKey,
  going: Set<RecordKey>,
) -> Bool {
  @shelf.records.get(referrer) is some(record)
    and record.names(key)
    and not record.is_deleted()
    and not going.has(referrer)
}

// Whether the plan marks just those of the records that the server may have.
spec fn Records.plans_deletion(self, plan: Plan<T>, going: [RecordKey]) -> Bool {
  plan.last_revision >= @last_revision
    and (every key in going {
      @shelf.records.get(key) is some(before)
        and plan.replacements.has(key) == before.may_be_on_server()
    })
    and every key, after in plan.replacements {
      going.has(key)
        and @last_revision < after.revision <= plan.last_revision
        and @shelf.records.get(key) is some(before)
        and after.is_deletion_of(before)
    }
}

// Whether `remove` may take this record: it's created, or all whose changes mention it go too.
spec fn Records.can_go(self, key: RecordKey, going: Set<RecordKey>) -> Bool {
  (@shelf.records.get(key) is some(gone) and gone.is_created())
    or every other, record in @shelf.records {
      if record.has_changes and record.names(key) { going.has(other) }
    }
}

// Whether one record's changes mention another, which is new or still lacks its permanent key.
spec fn Records.needs(self, dependent: RecordKey, key: RecordKey) -> Bool {
  @shelf.records.get(dependent) is some(record)
    and record.has_changes
    and record.names(key)
    and @shelf.records.get(key) is some(needed)
    and (needed.creation != :accepted or key.is_provisional())
}

// Whether this is the key of a synced record of one of these kinds, which holds back no deletion,
// and which no provisional key leads to.
spec fn Records.is_to_clear(self, key: RecordKey, kinds: [Text]) -> Bool {
  @shelf.records.get(key) is some(record)
    and kinds.has(key.kind)
    and key.is_permanent()
    and not record.has_changes
    and (every deleted: RecordKey { not @holds_back(key, deleted) })
    and every _, permanent in @confirmed { permanent != key }
}

// Whether one of these keys has come to be the same as this one.
internal spec fn Records.is_among(self, key: RecordKey, others: [RecordKey]) -> Bool {
  any other in others {
    any current: RecordKey {
      current.is_rewrite_of(key, @confirmed) and current.is_rewrite_of(other, @confirmed)
    }
  }
}

// Whether this key finds one of these records, which the server can't have.
internal spec fn Records.goes_by_delete(self, key: RecordKey, unwanted: [RecordKey]) -> Bool {
  any current, record in @shelf.records {
    current.is_rewrite_of(key, @confirmed)
      and (record.creation == :rejected or not (current.is_permanent() or current.is_provisional()))
      and any each in unwanted { current.is_rewrite_of(each, @confirmed) }
  }
}

// Whether this key finds the rejected record, which is deleted and was still to be created.
internal spec fn Records.goes_by_reject(self, key: RecordKey, rejected: RecordKey) -> Bool {
  any current, record in @shelf.records {
    current.is_rewrite_of(key, @confirmed)
      and current.is_rewrite_of(rejected, @confirmed)
      and record.is_deleted()
      and (record.creation != :accepted or current.is_provisional())
  }
}

// Whether this key finds a record whose very deletion is what was sent.
internal spec fn Records.goes_by_mark(self, key: RecordKey, sent: Outgoing<T>) -> Bool {
  any current, record in @shelf.records {
    current.is_rewrite_of(key, @confirmed)
      and current.is_rewrite_of(sent.record.key, @confirmed)
      and record.shares_deletion(sent.record)
  }
}
