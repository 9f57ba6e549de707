// Decides which records can be sent, and which a rejection has stranded.

part of provisional

fn Records.rejected_and_stranded(self) -> Set<RecordKey> {
  claim terminates
  claim every key: RecordKey { result.has(key) == @is_blocked(key) }
  claim every key in result {
    @shelf.records.get(key) is some(record) and record.has_changes
  }

  var unvisited = @rejected().map(record => record.key)
  var found = Set.of(unvisited)
  while unvisited.pop() is some(key) {
    invariant @is_searching(found, unvisited)
    invariant every cause in found { unvisited.has(cause) or @is_visited(cause, found) }
    decreases unvisited.size + @shelf.records.size - found.size

    dependents = @stranded_by(@shelf.records[key])
    spec steps_left = unvisited.size - found.size
    for at, dependent in dependents {
      invariant @is_searching(found, unvisited) and found.has(key)
      invariant every cause in found {
        cause == key or unvisited.has(cause) or @is_visited(cause, found)
      }

      invariant every done in dependents[..at] { found.has(done) }
      invariant unvisited.size - found.size <= steps_left

      if found.add(dependent) { unvisited.push(dependent) }
    }

    proof pigeonhole(found.keys(), each => each, @shelf.records.keys())
  }

  prove @is_closed(found.keys())
  found
}

// The keys of the records that can't be sent for as long as this one can't.
fn Records.stranded_by(self, record: Record<T>) -> List<RecordKey> {
  proved require @stores(record)

  claim every key: RecordKey { result.has(key) == @follows(key, record.key) }
  claim every key in result {
    @shelf.records.get(key) is some(follower) and follower.has_changes
  }

  deletions = @held_back_by(record)

  // If it's only the record's edit or deletion that's stuck, other records can still refer to it.
  if record.creation == :accepted or record.is_deleted() { return deletions }
  deletions + @dependents(record.key).filter(key => not @is_deleted(key))
}

// The keys of the records that have changes to send and mention this key.
fn Records.dependents(self, key: RecordKey) -> List<RecordKey> {
  claim every other: RecordKey {
    result.has(other)
      == (@shelf.records.get(other) is some(record) and record.has_changes and record.names(key))
  }

  @shelf.mentioning(key).filter(each => @shelf.records[each].has_changes)
}

// The keys of the other, deleted records that the server's copy of this one may refer to.
fn Records.held_back_by(self, record: Record<T>) -> List<RecordKey> {
  proved require @stores(record)

  claim every key: RecordKey { result.has(key) == @holds_back(record.key, key) }

  if record.creation == :rejected { return [] }
  record.possible_targets().filter(target => target != record.key and @is_deleted(target))
}

// The same, for all the records.
fn Records.held_back(self) -> Set<RecordKey> {
  claim @are_held_back(result)

  var found = Set<RecordKey>()
  if not @shelf.records.any((_, record) => record.is_deleted()) { return found }
  for _, record in @shelf.records {
    invariant every key in found {
      any holder: RecordKey { @holds_back(holder, key) }
    }

    invariant every holder: RecordKey {
      every key: RecordKey {
        if @holds_back(holder, key) { found.has(key) or _rest.has(holder) }
      }
    }

    found.extend(@held_back_by(record))
  }

  found
}

fn Records.is_ready(self, record: Record<T>, held_back: Set<RecordKey>) -> Bool {
  claim if @stores(record) and @are_held_back(held_back) { result == @can_send(record) }

  if record.is_rejected() { return false }
  if record.is_deleted() { return record.is_created() and not held_back.has(record.key) }

  // A record goes out under a provisional key only to be created. A later edit waits for the
  // permanent key, or the server would create the record again.
  is_creation = record.key.is_provisional() and record.creation == :unsent
  record.has_changes
    and (is_creation or record.key.is_permanent())
    and record.content.references.all(
      (_, target) => target.is_permanent() and (target == record.key or not @is_only_local(target))
    )
}
