// The words for claims about the whole collection, and how a call changes it.

part of provisional

// Whether a provisional key was issued, still has its record, and is yet to be confirmed.
spec fn Records.is_pending(self, placeholder: Placeholder) -> Bool {
  placeholder.serial <= @last_serial
    and @shelf.records.has(placeholder.key())
    and not @confirmed.has(placeholder)
}

spec fn Records.holds_only_pending(self, record: Record<T>) -> Bool {
  every placeholder: Placeholder {
    if record.holds(placeholder) { @is_pending(placeholder) }
  }
}

// Whether a record mentions no other record's provisional key that's deleted.
spec fn Records.avoids_deleted(self, record: Record<T>) -> Bool {
  every own: Placeholder {
    if record.holds(own) and @is_deleted(own.key()) { record.key == own.key() }
  }
}

spec fn Records.stores(self, record: Record<T>) -> Bool {
  identical(@shelf.records.get(record.key), some(record))
}

internal spec fn Records.is_confirmed(self, provisional: RecordKey) -> Bool {
  provisional.placeholder() is some(own) and @confirmed.has(own)
}

// Whether a provisional key has been confirmed as this key, and the record is there.
internal spec fn Records.leads_to(self, provisional: RecordKey, key: RecordKey) -> Bool {
  provisional.placeholder() is some(own)
    and @confirmed.get(own) == key
    and key.kind == own.kind
    and key.is_permanent()
    and @shelf.records.has(key)
}

spec fn Records.differs_only_at(self, earlier: Records<T>, key: RecordKey) -> Bool {
  every other: RecordKey {
    other == key or identical(@shelf.records.get(other), earlier.shelf.records.get(other))
  }
}

// Whether just one record was given this content, and a revision that no record has had before.
spec fn Records.has_stored(
  self,
  earlier: Records<T>,
  key: RecordKey,
  content: Content<T>,
  creation: Creation,
  has_changes: Bool,
  deletion: Deletion?,
) -> Bool {
  @shelf.records.get(key) is some(record)
    and record.content.is_rewrite_of(content, earlier.confirmed)
    and record.creation == creation
    and record.has_changes == has_changes
    and record.deletion == deletion
    and record.revision > earlier.last_revision
    and @differs_only_at(earlier, key)
}

spec fn Records.differs_only_by(self, earlier: Records<T>, record: Record<T>) -> Bool {
  @stores(record) and @differs_only_at(earlier, record.key)
}

spec fn Records.lacks_only(self, earlier: Records<T>, key: RecordKey) -> Bool {
  not @shelf.records.has(key) and @differs_only_at(earlier, key)
}

spec fn Records.lacks_just(self, earlier: Records<T>, gone: [RecordKey]) -> Bool {
  every key: RecordKey {
    if gone.has(key) {
      not @shelf.records.has(key)
    } else {
      identical(@shelf.records.get(key), earlier.shelf.records.get(key))
    }
  }
}

// Whether a list has exactly the wanted records, once each.
spec fn Records.lists(self, list: [Record<T>], is_wanted: fn(Record<T>) -> Bool) -> Bool {
  (every record in list { @stores(record) and is_wanted(record) })
    and (every key, record in @shelf.records {
      if is_wanted(record) {
        any each in list { each.key == key }
      }
    })
    and list.all_distinct(record => record.key)
}

spec fn Records.is_saved_as(self, saved: Snapshot<T>) -> Bool {
  @lists(saved.records, _ => true)
    and identical(@confirmed, saved.confirmed)
    and @last_serial == saved.last_serial
    and @last_revision == saved.last_revision
}

// This leaves out the merge function, and the order in which the records happen to be stored.
internal spec fn Records.is_same_as(self, other: Records<T>) -> Bool {
  identical(@confirmed, other.confirmed)
    and @last_serial == other.last_serial
    and @last_revision == other.last_revision
    and every key: RecordKey {
      identical(@shelf.records.get(key), other.shelf.records.get(key))
    }
}

// Whether this key finds a record with changes to send that were made after a revision.
internal spec fn Records.has_changes_since(self, key: RecordKey, revision: Int) -> Bool {
  opaque
  any _, record in @shelf.records {
    record.key.is_rewrite_of(key, @confirmed) and record.has_changes and record.revision > revision
  }
}

internal spec fn Records.latest_revision(self) -> Int { @last_revision }

internal spec fn Records.finds_deleted(self, key: RecordKey) -> Bool {
  opaque
  any _, record in @shelf.records {
    record.key.is_rewrite_of(key, @confirmed) and record.is_deleted()
  }
}

spec fn Records.keeps_changes(self, earlier: Records<T>, key: RecordKey) -> Bool {
  (if earlier.finds_deleted(key) { @finds_deleted(key) }) and every revision: Int {
    if earlier.has_changes_since(key, revision) { @has_changes_since(key, revision) }
  }
}

internal spec fn Records.has_issued(self, key: RecordKey) -> Bool {
  key.placeholder() is some(own) and own.serial <= @last_serial
}
