// The words for claims about what can be sent, and what a rejection holds up.

part of provisional

// Whether a record's changes need a record that the server doesn't have.
spec fn Records.waits_for(self, key: RecordKey, cause: RecordKey) -> Bool {
  @shelf.records.get(key) is some(record)
    and record.has_changes
    and not record.is_deleted()
    and record.names(cause)
    and @shelf.records.get(cause) is some(needed)
    and needed.creation != :accepted
}

// Whether the server's copy of the holder may refer to another record, which is deleted.
spec fn Records.holds_back(self, holder: RecordKey, key: RecordKey) -> Bool {
  @shelf.records.get(holder) is some(record)
    and record.creation != :rejected
    and record.may_refer_to(key)
    and holder != key
    and @is_deleted(key)
}

// Whether a record can't be sent for as long as another can't.
spec fn Records.follows(self, key: RecordKey, cause: RecordKey) -> Bool {
  opaque
  @holds_back(cause, key) or (@waits_for(key, cause) and not @is_deleted(cause))
}

// Whether these keys include each rejected record, and each record that waits for one of them.
spec fn Records.is_closed(self, stuck: [RecordKey]) -> Bool {
  (every key, record in @shelf.records {
    if record.is_rejected() { stuck.has(key) }
  })
    and every cause: RecordKey {
      every key: RecordKey {
        if stuck.has(cause) and @follows(key, cause) { stuck.has(key) }
      }
    }
}

// Whether a record is rejected, or a chain of waits leads from it to one that is. No closed list
// can leave out such a record, and one can leave out all the others.
spec fn Records.is_blocked(self, key: RecordKey) -> Bool {
  every stuck: List<RecordKey> {
    if @is_closed(stuck) { stuck.has(key) }
  }
}

spec fn Records.can_send(self, record: Record<T>) -> Bool {
  record.has_changes
    and not record.is_rejected()
    and record.can_travel()
    and (if record.is_deleted() {
      record.creation == :accepted
        and every holder: RecordKey { not @holds_back(holder, record.key) }
    })
    and (record.key.is_permanent() or record.creation == :unsent)
    and every cause: RecordKey { cause == record.key or not @waits_for(record.key, cause) }
}

// What holds all through the search for stranded records.
spec fn Records.is_searching(self, found: Set<RecordKey>, unvisited: [RecordKey]) -> Bool {
  (every key, record in @shelf.records {
    if record.is_rejected() { found.has(key) }
  })
    and (every key in found {
      @is_blocked(key) and @shelf.records.get(key) is some(record) and record.has_changes
    })
    and every key in unvisited { found.has(key) }
}

// Whether the search has found each record that follows this one.
spec fn Records.is_visited(self, cause: RecordKey, found: Set<RecordKey>) -> Bool {
  every key: RecordKey {
    if @follows(key, cause) { found.has(key) }
  }
}

spec fn Records.are_held_back(self, held: Set<RecordKey>) -> Bool {
  every key: RecordKey {
    held.has(key) == any holder: RecordKey { @holds_back(holder, key) }
  }
}
