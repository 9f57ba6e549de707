// Decides which records can be sent, and which a rejection has stranded.

part of provisional

// Whether a record's changes need a record that the server doesn't have.
spec fn Records.waits_for(self, key: RecordKey, cause: RecordKey) -> Bool {
  @shelf.records.get(key) is some(record)
    and record.has_changes
    and not record.is_deleted()
    and record.names(cause)
    and @shelf.records.get(cause) is some(needed)
    and needed.creation != :accepted
}

// Whether the server's copy of the holder may refer to another record, which is deleted.
spec fn Records.holds_back(self, holder: RecordKey, key: RecordKey) -> Bool {
  @shelf.records.get(holder) is some(record)
    and record.creation != :rejected
    and record.may_refer_to(key)
    and holder != key
    and @is_deleted(key)
}

// Whether a record can't be sent for as long as another can't.
spec fn Records.follows(self, key: RecordKey, cause: RecordKey) -> Bool {
  opaque
  @holds_back(cause, key) or (@waits_for(key, cause) and not @is_deleted(cause))
}

// Whether these keys include each rejected record, and each record that waits for one of them.
spec fn Records.is_closed(self, stuck: [RecordKey]) -> Bool {
  (every key, record in @shelf.records {
    if record.is_rejected() { stuck.has(key) }
  })
    and every cause: RecordKey {
      every key: RecordKey {
        if stuck.has(cause) and @follows(key, cause) { stuck.has(key) }
      }
    }
}

// Whether a record is rejected, or a chain of waits leads from it to one that is. No closed list
// can leave out such a record, and one can leave out all the others.
spec fn Records.is_blocked(self, key: RecordKey) -> Bool {
  every stuck: List<RecordKey> {
    if @is_closed(stuck) { stuck.has(key) }
  }
}

spec fn Records.can_send(self, record: Record<T>) -> Bool {
  record.has_changes
    and not record.is_rejected()
    and record.can_travel()
    and (if record.is_deleted() {
      record.creation == :accepted
        and every holder: RecordKey { not @holds_back(holder, record.key) }
    })
    and (record.key.is_permanent() or record.creation == :unsent)
    and every cause: RecordKey { cause == record.key or not @waits_for(record.key, cause) }
}

proof fn ready_is_not_blocked<T: Owned + Copy>(book: Records<T>, record: Record<T>) {
  require book.stores(record), book.can_send(record)

  claim not book.is_blocked(record.key)

  others = book.shelf.records.keys().filter(key => key != record.key)
  prove every key: RecordKey {
    others.has(key) == (book.shelf.records.has(key) and key != record.key)
  }

  // The record waits for none of the others, so a closed list can leave it out.
  prove book.is_closed(others)
}

// No record waits for a synced one that holds back no deletion, so its going makes no difference.
proof fn clearing_frees_nothing<T: Owned + Copy>(
  earlier: Records<T>,
  later: Records<T>,
  gone: [RecordKey],
) {
  require later.lacks_just(earlier, gone)
  require every key in gone {
    earlier.shelf.records.get(key) is some(record)
      and not record.has_changes
      and every deleted: RecordKey { not earlier.holds_back(key, deleted) }
  }

  claim every _, record in later.shelf.records {
    later.can_send(record) == earlier.can_send(record)
  }

  claim every key: RecordKey { later.is_blocked(key) == earlier.is_blocked(key) }

  prove every key: RecordKey { later.is_deleted(key) == earlier.is_deleted(key) }
  prove every key: RecordKey {
    every other: RecordKey {
      later.holds_back(key, other) == earlier.holds_back(key, other)
        and later.waits_for(key, other) == earlier.waits_for(key, other)
    }
  }

  prove every key: RecordKey {
    every cause: RecordKey { later.follows(key, cause) == earlier.follows(key, cause) }
  }

  prove every stuck: List<RecordKey> { later.is_closed(stuck) == earlier.is_closed(stuck) }
}

fn Records.rejected_and_stranded(self) -> Set<RecordKey> {
  claim terminates
  claim every key: RecordKey { result.has(key) == @is_blocked(key) }
  claim every key in result {
    @shelf.records.get(key) is some(record) and record.has_changes
  }

  var unvisited = @rejected().map(record => record.key)
  var found = Set.of(unvisited)
  while unvisited.pop() is some(key) {
    invariant @is_searching(found, unvisited)
    invariant every cause in found { unvisited.has(cause) or @is_visited(cause, found) }
    decreases unvisited.size + @shelf.records.size - found.size

    dependents = @stranded_by(@shelf.records[key])
    spec steps_left = unvisited.size - found.size
    for at, dependent in dependents {
      invariant @is_searching(found, unvisited) and found.has(key)
      invariant every cause in found {
        cause == key or unvisited.has(cause) or @is_visited(cause, found)
      }

      invariant every done in dependents[..at] { found.has(done) }
      invariant unvisited.size - found.size <= steps_left

      if found.add(dependent) { unvisited.push(dependent) }
    }

    proof pigeonhole(found.keys(), each => each, @shelf.records.keys())
  }

  prove @is_closed(found.keys())
  found
}

spec fn Records.is_searching(self, found: Set<RecordKey>, unvisited: [RecordKey]) -> Bool {
  (every key, record in @shelf.records {
    if record.is_rejected() { found.has(key) }
  })
    and (every key in found {
      @is_blocked(key) and @shelf.records.get(key) is some(record) and record.has_changes
    })
    and every key in unvisited { found.has(key) }
}

spec fn Records.is_visited(self, cause: RecordKey, found: Set<RecordKey>) -> Bool {
  every key: RecordKey {
    if @follows(key, cause) { found.has(key) }
  }
}

// The keys of the records that can't be sent for as long as this one can't.
fn Records.stranded_by(self, record: Record<T>) -> List<RecordKey> {
  proved require @stores(record)

  claim every key: RecordKey { result.has(key) == @follows(key, record.key) }
  claim every key in result {
    @shelf.records.get(key) is some(follower) and follower.has_changes
  }

  deletions = @held_back_by(record)

  // If it's only the record's edit or deletion that's stuck, other records can still refer to it.
  if record.creation == :accepted or record.is_deleted() { return deletions }
  deletions + @dependents(record.key).filter(key => not @is_deleted(key))
}

// The keys of the records that have changes to send and mention this key.
fn Records.dependents(self, key: RecordKey) -> List<RecordKey> {
  claim every other: RecordKey {
    result.has(other)
      == (@shelf.records.get(other) is some(record) and record.has_changes and record.names(key))
  }

  @shelf.mentioning(key).filter(each => @shelf.records[each].has_changes)
}

// The keys of the other, deleted records that the server's copy of this one may refer to.
fn Records.held_back_by(self, record: Record<T>) -> List<RecordKey> {
  proved require @stores(record)

  claim every key: RecordKey { result.has(key) == @holds_back(record.key, key) }

  if record.creation == :rejected { return [] }
  record.possible_targets().filter(target => target != record.key and @is_deleted(target))
}

// The same, for all the records.
fn Records.held_back(self) -> Set<RecordKey> {
  claim @are_held_back(result)

  var found = Set<RecordKey>()
  if not @shelf.records.any((_, record) => record.is_deleted()) { return found }
  for _, record in @shelf.records {
    invariant every key in found {
      any holder: RecordKey { @holds_back(holder, key) }
    }

    invariant every holder: RecordKey {
      every key: RecordKey {
        if @holds_back(holder, key) { found.has(key) or _rest.has(holder) }
      }
    }

    found.extend(@held_back_by(record))
  }

  found
}

spec fn Records.are_held_back(self, held: Set<RecordKey>) -> Bool {
  every key: RecordKey {
    held.has(key) == any holder: RecordKey { @holds_back(holder, key) }
  }
}

fn Records.is_ready(self, record: Record<T>, held_back: Set<RecordKey>) -> Bool {
  claim if @stores(record) and @are_held_back(held_back) { result == @can_send(record) }

  if record.is_rejected() { return false }
  if record.is_deleted() { return record.is_created() and not held_back.has(record.key) }

  // A record goes out under a provisional key only to be created. A later edit waits for the
  // permanent key, or the server would create the record again.
  is_creation = record.key.is_provisional() and record.creation == :unsent
  record.has_changes
    and (is_creation or record.key.is_permanent())
    and record.content.references.all(
      (_, target) => target.is_permanent() and (target == record.key or not @is_only_local(target))
    )
}

// A key that has no record here is taken to be one of the server's that hasn't been loaded.
fn Records.is_only_local(self, key: RecordKey) -> Bool {
  @shelf.records.get(key) is some(record) and record.creation != :accepted
}
