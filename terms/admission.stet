// The words for claims about which keys a call accepts, and why it refuses the others.
//
// A *given* key is as a caller wrote it, and may hold confirmed keys. A *resolved* one has those
// replaced, as each stored key does.

part of provisional

// Whether a caller may use this given key: each provisional key in it is pending or confirmed.
spec fn Records.knows(self, key: RecordKey) -> Bool {
  key.parts.size > 0 and every own: Placeholder {
    if key.holds(own) { @is_pending(own) or @confirmed.has(own) }
  }
}

spec fn Records.knows_all(self, content: Content<T>) -> Bool {
  every _, target in content.references { @knows(target) }
}

// Whether a given key is permanent, once it's resolved.
spec fn Records.is_settled(self, key: RecordKey) -> Bool {
  key.parts.size > 0 and every own: Placeholder {
    if key.holds(own) { @confirmed.has(own) }
  }
}

// Whether this is a resolved key that may be stored: each provisional key in it is pending. It's
// what `admit` makes of a key that the collection `knows`.
spec fn Records.is_admitted(self, key: RecordKey) -> Bool {
  key.parts.size > 0 and every placeholder: Placeholder {
    if key.holds(placeholder) { @is_pending(placeholder) }
  }
}

// Whether a record that mentioned this given key would be a referrer of the deleted one.
spec fn Records.reaches_deleted(self, key: RecordKey, deleted: RecordKey) -> Bool {
  @is_deleted(deleted) and (deleted.is_rewrite_of(key, @confirmed) or key.is_built_from(deleted))
}

// The same, for a resolved key: whether it's the deleted record's, or is built from that record's
// provisional key.
spec fn Records.names_deleted(self, key: RecordKey, deleted: RecordKey) -> Bool {
  @is_deleted(deleted) and (key == deleted or key.is_built_from(deleted))
}

// Whether a given key reaches no deleted record at all. It needn't find a record.
spec fn Records.is_live(self, key: RecordKey) -> Bool {
  every deleted: RecordKey { not @reaches_deleted(key, deleted) }
}

spec fn Records.is_all_live(self, content: Content<T>) -> Bool {
  every _, target in content.references { @is_live(target) }
}

// Whether no provisional key in this resolved key is a deleted record's. That's less than `is_live`
// asks, since a permanent key always passes, even if its own record is deleted.
spec fn Records.has_live_parts(self, key: RecordKey) -> Bool {
  every own: Placeholder {
    if key.holds(own) { not @is_deleted(own.key()) }
  }
}

// Whether a refusal says truly why a caller can't use this key, and holds the key at fault.
spec fn Records.faults_key(self, refusal: Refusal, key: RecordKey) -> Bool {
  match refusal {
    :no_parts(held) => held == key and key.parts.size == 0
    :unknown_provisional(held) => key.is_built_from(held) and not @knows(held)
    else => false
  }
}

spec fn Records.faults_content(self, refusal: Refusal, content: Content<T>) -> Bool {
  any _, target in content.references { @faults_key(refusal, target) }
}

// The same, for the app's own content, which mustn't refer to a deleted record.
spec fn Records.faults_edit(self, refusal: Refusal, content: Content<T>) -> Bool {
  if refusal is :deleted(held) {
    any _, target in content.references { @reaches_deleted(target, held) }
  } else {
    @faults_content(refusal, content)
  }
}

// The same, for something that the app's function can return.
spec fn Records.faults_merge(self, refusal: Refusal) -> Bool {
  (if refusal is :deleted(held) { held.is_provisional() }) and any local: Record<T> {
    any loaded: Record<T> { @faults_edit(refusal, @merge(local, loaded)) }
  }
}

// Whether held is a key that isn't permanent, and is what this one has become or a part of that.
spec fn Records.is_unsettled_in(self, held: RecordKey, key: RecordKey) -> Bool {
  (held.is_rewrite_of(key, @confirmed) and not held.is_permanent())
    or (key.is_built_from(held) and not @is_confirmed(held))
}

// Whether a refusal says truly why this can't be one of the server's records.
spec fn Records.faults_loaded(self, refusal: Refusal, key: RecordKey, content: Content<T>) -> Bool {
  opaque
  if refusal is :not_permanent(held) {
    @is_unsettled_in(held, key)
      or any _, target in content.references { @is_unsettled_in(held, target) }
  } else {
    @faults_key(refusal, key) or @faults_content(refusal, content)
  }
}

spec fn Records.has_room(self) -> Bool { @last_serial < 1 << 56 and @last_revision < 1 << 56 }
