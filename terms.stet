// The words that the collection's claims use. None of this is built into a program.

part of provisional

// Whether a provisional key was issued, still has its record, and is yet to be confirmed.
spec fn Records.is_pending(self, placeholder: Placeholder) -> Bool {
  placeholder.serial <= @last_serial
    and @shelf.records.has(placeholder.key())
    and not @confirmed.has(placeholder)
}

spec fn Records.holds_only_pending(self, record: Record<T>) -> Bool {
  every placeholder: Placeholder {
    if record.holds(placeholder) { @is_pending(placeholder) }
  }
}

// Whether a record mentions no other record's provisional key that's deleted.
spec fn Records.avoids_deleted(self, record: Record<T>) -> Bool {
  every own: Placeholder {
    if record.holds(own) and @is_deleted(own.key()) { record.key == own.key() }
  }
}

spec fn Records.stores(self, record: Record<T>) -> Bool {
  identical(@shelf.records.get(record.key), some(record))
}

spec fn Records.is_admitted(self, key: RecordKey) -> Bool {
  key.parts.size > 0 and every placeholder: Placeholder {
    if key.holds(placeholder) { @is_pending(placeholder) }
  }
}

internal spec fn Records.is_confirmed(self, provisional: RecordKey) -> Bool {
  provisional.placeholder() is some(own) and @confirmed.has(own)
}

// Whether a provisional key has been confirmed as this key, and the record is there.
internal spec fn Records.leads_to(self, provisional: RecordKey, key: RecordKey) -> Bool {
  provisional.placeholder() is some(own)
    and @confirmed.get(own) == key
    and key.kind == own.kind
    and key.is_permanent()
    and @shelf.records.has(key)
}

// Whether a caller may use this key.
spec fn Records.knows(self, key: RecordKey) -> Bool {
  key.parts.size > 0 and every own: Placeholder {
    if key.holds(own) { @is_pending(own) or @confirmed.has(own) }
  }
}

// Whether a key is permanent, once the confirmed keys in it are replaced.
spec fn Records.is_settled(self, key: RecordKey) -> Bool {
  key.parts.size > 0 and every own: Placeholder {
    if key.holds(own) { @confirmed.has(own) }
  }
}

spec fn Records.knows_all(self, content: Content<T>) -> Bool {
  every _, target in content.references { @knows(target) }
}

// Whether a record that mentioned this key would be a referrer of the deleted one.
spec fn Records.reaches_deleted(self, key: RecordKey, deleted: RecordKey) -> Bool {
  @is_deleted(deleted) and (deleted.is_rewrite_of(key, @confirmed) or key.is_built_from(deleted))
}

spec fn Records.is_live(self, key: RecordKey) -> Bool {
  every deleted: RecordKey { not @reaches_deleted(key, deleted) }
}

spec fn Records.is_all_live(self, content: Content<T>) -> Bool {
  every _, target in content.references { @is_live(target) }
}

spec fn Records.has_live_parts(self, key: RecordKey) -> Bool {
  every own: Placeholder {
    if key.holds(own) { not @is_deleted(own.key()) }
  }
}

// Whether a refusal says truly why a caller can't use this key, and holds the key at fault.
spec fn Records.faults_key(self, refusal: Refusal, key: RecordKey) -> Bool {
  match refusal {
    :no_parts(held) => held == key and key.parts.size == 0
    :unknown_provisional(held) => key.is_built_from(held) and not @knows(held)
    else => false
  }
}

spec fn Records.faults_content(self, refusal: Refusal, content: Content<T>) -> Bool {
  any _, target in content.references { @faults_key(refusal, target) }
}

// The same, for the app's own content, which mustn't refer to a deleted record.
spec fn Records.faults_edit(self, refusal: Refusal, content: Content<T>) -> Bool {
  if refusal is :deleted(held) {
    any _, target in content.references { @reaches_deleted(target, held) }
  } else {
    @faults_content(refusal, content)
  }
}

// The same, for something that the app's function can return.
spec fn Records.faults_merge(self, refusal: Refusal) -> Bool {
  (if refusal is :deleted(held) { held.is_provisional() }) and any local: Record<T> {
    any loaded: Record<T> { @faults_edit(refusal, @merge(local, loaded)) }
  }
}

// Whether held is a key that isn't permanent, and is what this one has become or a part of that.
spec fn Records.is_unsettled_in(self, held: RecordKey, key: RecordKey) -> Bool {
  (held.is_rewrite_of(key, @confirmed) and not held.is_permanent())
    or (key.is_built_from(held) and not @is_confirmed(held))
}

// Whether a refusal says truly why this can't be one of the server's records.
spec fn Records.faults_loaded(self, refusal: Refusal, key: RecordKey, content: Content<T>) -> Bool {
  opaque
  if refusal is :not_permanent(held) {
    @is_unsettled_in(held, key)
      or any _, target in content.references { @is_unsettled_in(held, target) }
  } else {
    @faults_key(refusal, key) or @faults_content(refusal, content)
  }
}

spec fn Records.has_room(self) -> Bool { @last_serial < 1 << 56 and @last_revision < 1 << 56 }

spec fn Records.differs_only_at(self, earlier: Records<T>, key: RecordKey) -> Bool {
  every other: RecordKey {
    other == key or identical(@shelf.records.get(other), earlier.shelf.records.get(other))
  }
}

// Whether just one record was given this content, and a revision that no record has had before.
spec fn Records.has_stored(
  self,
  earlier: Records<T>,
  key: RecordKey,
  content: Content<T>,
  creation: Creation,
  has_changes: Bool,
  deletion: Deletion?,
) -> Bool {
  @shelf.records.get(key) is some(record)
    and record.content.is_rewrite_of(content, earlier.confirmed)
    and record.creation == creation
    and record.has_changes == has_changes
    and record.deletion == deletion
    and record.revision > earlier.last_revision
    and @differs_only_at(earlier, key)
}

spec fn Records.differs_only_by(self, earlier: Records<T>, record: Record<T>) -> Bool {
  @stores(record) and @differs_only_at(earlier, record.key)
}

spec fn Records.lacks_only(self, earlier: Records<T>, key: RecordKey) -> Bool {
  not @shelf.records.has(key) and @differs_only_at(earlier, key)
}

spec fn Records.lacks_just(self, earlier: Records<T>, gone: [RecordKey]) -> Bool {
  every key: RecordKey {
    if gone.has(key) {
      not @shelf.records.has(key)
    } else {
      identical(@shelf.records.get(key), earlier.shelf.records.get(key))
    }
  }
}

// Whether a list has exactly the wanted records, once each.
spec fn Records.lists(self, list: [Record<T>], is_wanted: fn(Record<T>) -> Bool) -> Bool {
  (every record in list { @stores(record) and is_wanted(record) })
    and (every key, record in @shelf.records {
      if is_wanted(record) {
        any each in list { each.key == key }
      }
    })
    and list.all_distinct(record => record.key)
}

spec fn Records.is_saved_as(self, saved: Snapshot<T>) -> Bool {
  @lists(saved.records, _ => true)
    and identical(@confirmed, saved.confirmed)
    and @last_serial == saved.last_serial
    and @last_revision == saved.last_revision
}

// This leaves out the merge function, and the order in which the records happen to be stored.
internal spec fn Records.is_same_as(self, other: Records<T>) -> Bool {
  identical(@confirmed, other.confirmed)
    and @last_serial == other.last_serial
    and @last_revision == other.last_revision
    and every key: RecordKey {
      identical(@shelf.records.get(key), other.shelf.records.get(key))
    }
}

// Whether this key finds a record with changes to send that were made after a revision.
internal spec fn Records.has_changes_since(self, key: RecordKey, revision: Int) -> Bool {
  opaque
  any _, record in @shelf.records {
    record.key.is_rewrite_of(key, @confirmed) and record.has_changes and record.revision > revision
  }
}

internal spec fn Records.latest_revision(self) -> Int { @last_revision }

internal spec fn Records.finds_deleted(self, key: RecordKey) -> Bool {
  opaque
  any _, record in @shelf.records {
    record.key.is_rewrite_of(key, @confirmed) and record.is_deleted()
  }
}

spec fn Records.keeps_changes(self, earlier: Records<T>, key: RecordKey) -> Bool {
  (if earlier.finds_deleted(key) { @finds_deleted(key) }) and every revision: Int {
    if earlier.has_changes_since(key, revision) { @has_changes_since(key, revision) }
  }
}

internal spec fn Records.has_issued(self, key: RecordKey) -> Bool {
  key.placeholder() is some(own) and own.serial <= @last_serial
}

// Whether one of these keys has come to be the same as this one.
internal spec fn Records.is_among(self, key: RecordKey, others: [RecordKey]) -> Bool {
  any other in others {
    any current: RecordKey {
      current.is_rewrite_of(key, @confirmed) and current.is_rewrite_of(other, @confirmed)
    }
  }
}

// Whether this is the present key of one of these records, which isn't deleted yet.
spec fn Records.is_to_delete(self, key: RecordKey, unwanted: [RecordKey]) -> Bool {
  not @is_deleted(key) and any each in unwanted { key.is_rewrite_of(each, @confirmed) }
}

// Whether this is the key of a synced record of one of these kinds, which holds back no deletion,
// and which no provisional key leads to.
spec fn Records.is_to_clear(self, key: RecordKey, kinds: [Text]) -> Bool {
  @shelf.records.get(key) is some(record)
    and kinds.has(key.kind)
    and key.is_permanent()
    and not record.has_changes
    and (every deleted: RecordKey { not @holds_back(key, deleted) })
    and every _, permanent in @confirmed { permanent != key }
}

// Whether this key finds one of these records, which the server can't have.
internal spec fn Records.goes_by_delete(self, key: RecordKey, unwanted: [RecordKey]) -> Bool {
  any current, record in @shelf.records {
    current.is_rewrite_of(key, @confirmed)
      and (record.creation == :rejected or not (current.is_permanent() or current.is_provisional()))
      and any each in unwanted { current.is_rewrite_of(each, @confirmed) }
  }
}

// Whether this key finds the rejected record, which is deleted and was still to be created.
internal spec fn Records.goes_by_reject(self, key: RecordKey, rejected: RecordKey) -> Bool {
  any current, record in @shelf.records {
    current.is_rewrite_of(key, @confirmed)
      and current.is_rewrite_of(rejected, @confirmed)
      and record.is_deleted()
      and (record.creation != :accepted or current.is_provisional())
  }
}

// Whether this key finds a record whose very deletion is what was sent.
internal spec fn Records.goes_by_mark(self, key: RecordKey, sent: Outgoing<T>) -> Bool {
  any current, record in @shelf.records {
    current.is_rewrite_of(key, @confirmed)
      and current.is_rewrite_of(sent.record.key, @confirmed)
      and record.shares_deletion(sent.record)
  }
}
