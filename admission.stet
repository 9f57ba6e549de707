// Checks the keys and content that a call is given, and puts them in the form that's stored.

part of provisional

// No app makes this many edits, but a snapshot can start the counters anywhere.
fn Records.check_room(self) fails Refusal {
  if max(@last_serial, @last_revision) == Size.largest() { fail :exhausted }
}

// Returns a key as it's to be stored. A provisional key that has no record is refused, since
// nothing could ever confirm it.
fn Records.admit(self, key: RecordKey) -> RecordKey fails Refusal {
  claim succeeds == @knows(key)
  claim if fails refusal { @faults_key(refusal, key) }
  claim if succeeds { result == @resolve(key) and @is_admitted(result) }
  claim if succeeds { result.is_rewrite_of(key, @confirmed) }
  claim if succeeds and key.is_permanent() { result == key }

  if key.parts.is_empty() { fail :no_parts(key) }
  current = @resolve(key)
  for provisional in current.provisional_keys() {
    if not @shelf.records.has(provisional) { fail :unknown_provisional(provisional) }
  }

  prove every own: Placeholder {
    if current.holds(own) {
      @shelf.records.get(own.key()) is some(record) and record.holds(own)
    }
  }

  current
}

fn Records.admit_content(self, take content: Content<T>) -> Content<T> fails Refusal {
  claim succeeds == @knows_all(old content)
  claim if fails refusal { @faults_content(refusal, old content) }
  claim if succeeds { result.is_rewrite_of(old content, @confirmed) }
  claim if succeeds {
    every _, target in result.references { @is_admitted(target) }
  }

  var references = Map<Text, RecordKey>()
  for name, target in content.references {
    invariant every done, now in references {
      content.references.get(done) is some(given) and now.is_rewrite_of(given, @confirmed)
    }

    invariant every done, _ in content.references { _rest.has(done) or references.has(done) }
    invariant every done, given in content.references { _rest.has(done) or @knows(given) }

    references[name] = @admit(target)
  }

  Content { value: take content.value, references }
}

// Admits content that the app wrote, which unlike the server's mustn't refer to a deleted record.
// A merge may, by a permanent key, since that can be the server's own reference. But not even a
// merge may bring in a deleted record's provisional key, which a rejection would take away.
fn Records.admit_edit(self, take content: Content<T>, is_merge: Bool = false) -> Content<T>
    fails Refusal {
  claim is_merge or succeeds == (@knows_all(old content) and @is_all_live(old content))
  claim if fails refusal { @faults_edit(refusal, old content) }
  claim if is_merge and fails :deleted(held) { held.is_provisional() }
  claim if succeeds { result.is_rewrite_of(old content, @confirmed) }
  claim if succeeds {
    every _, target in result.references { @is_admitted(target) and @has_live_parts(target) }
  }

  admitted = @admit_content(content)
  prove every name, target in admitted.references {
    every deleted: RecordKey {
      @reaches_deleted((old content).references[name], deleted) == @names_deleted(target, deleted)
    }
  } by {
    rewrite_reaches_the_same(self, (old content).references[name], target)
  }

  for _, target in admitted.references {
    if not (is_merge and target.is_permanent()) { @check_live(target) }
  }

  admitted
}

// What the app's function makes of two records, as it's to be stored.
fn Records.admit_merge(self, local: Record<T>, loaded: Record<T>) -> Content<T> fails Refusal {
  claim if fails refusal { @faults_merge(refusal) }
  claim if succeeds { result.is_rewrite_of(@merge(local, loaded), @confirmed) }
  claim if succeeds {
    every _, target in result.references { @is_admitted(target) and @has_live_parts(target) }
  }

  @admit_edit(@merge(local, loaded), is_merge: true)
}

fn Records.admit_loaded(self, key: RecordKey, take content: Content<T>) -> Record<T> fails Refusal {
  claim succeeds
    == (@has_room()
      and @is_settled(key)
      and every _, target in (old content).references { @is_settled(target) })
  claim if succeeds {
    result.key == @resolve(key)
      and result.content.is_rewrite_of(old content, @confirmed)
      and result.creation == :accepted
      and not result.has_changes
      and result.former_targets.is_empty()
  }

  claim if succeeds { result.key.is_permanent() and result.content.is_permanent() }
  claim if succeeds {
    @is_admitted(result.key)
      and every _, target in result.content.references { @is_admitted(target) }
  }

  claim if fails refusal {
    refusal == :exhausted or @faults_loaded(refusal, key, old content)
  }

  @check_room()
  loaded = Record {
    key: @admit(key),
    content: @admit_content(content),
    creation: :accepted,
    has_changes: false,
    revision: @last_revision + 1,
  }

  prove every name, target in loaded.content.references {
    every own: Placeholder {
      if target.holds(own) {
        (old content).references[name].holds(own) and not @confirmed.has(own)
      }
    }
  } by {
    keys.rewrite_only_settles((old content).references[name], target, @confirmed)
  }

  if loaded.mentions().first_where(each => not each.is_permanent()) is some(mention) {
    proof keys.permanent_holds_nothing(mention)
    prove any own: Placeholder { loaded.holds(own) }
    proof mention_is_at_fault(self, loaded, key, old content, mention)
    fail :not_permanent(mention)
  }

  loaded
}

// Refuses a key that names a deleted record, or is built from the provisional key of one.
fn Records.check_live(self, key: RecordKey) fails Refusal {
  claim if fails {
    fails :deleted(held) and @names_deleted(key, held)
  } else {
    @has_live_parts(key) and every deleted: RecordKey { not @names_deleted(key, deleted) }
  }

  if @is_deleted(key) { fail :deleted(key) }
  for provisional in key.provisional_keys() {
    if @is_deleted(provisional) { fail :deleted(provisional) }
  }
}
