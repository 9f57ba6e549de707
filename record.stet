// A record, and the keys that it depends on.

import ./keys { Placeholder, RecordKey }

// What the app puts in a record. Keys go in references, under names such as "customer", since the
// collection can't rewrite a key that's inside the value.
pub data Content<T> { value: T, references: Map<Text, RecordKey> = Map() }

pub fn Content.new(take value: T) -> Content<T> { Content { value } }

// Adds a reference, or replaces the one that has this name.
pub fn Content.with_reference(take self, name: Str, take target: RecordKey) -> Content<T> {
  var content = self
  content.references[name] = target
  content
}

internal fn Content.matches<T: Equal>(self, other: Content<T>) -> Bool {
  claim if self == other { result }

  // A value that holds a NaN equals nothing. If it didn't match, it would be sent forever.
  are_incomparable = @value != @value and other.value != other.value
  @references == other.references and (@value == other.value or are_incomparable)
}

internal spec fn Content.is_permanent(self) -> Bool {
  every _, target in @references { target.is_permanent() }
}

// Whether the server has the record.
pub type Creation = unsent | accepted | rejected

// A deletion that the server hasn't accepted yet.
pub data Deletion {
  // The record's revision when it was deleted. Loads leave this alone, so it tells one deletion
  // from a later one under the same key.
  revision: Int,
  is_rejected: Bool,
}

pub data Record<T> {
  key: RecordKey,
  content: Content<T>,
  creation: Creation,
  // Whether the content, or the deletion, still has to be sent.
  has_changes: Bool,
  // Higher for content that was set later, and never the same for two records.
  revision: Int,
  // The permanent keys that it has stopped referring to since it last had no changes, or that a
  // merge left out. The server's copy may still refer to them.
  former_targets: Set<RecordKey> = Set(),
  deletion: Deletion? = none,
}

// If a ready record is deleted, then what's to be sent is its deletion.
pub fn Record.is_deleted(self) -> Bool { @deletion is not none }

// Whether the server refused the record's creation or its deletion.
internal fn Record.is_rejected(self) -> Bool {
  @creation == :rejected or (@deletion is some(deletion) and deletion.is_rejected)
}

// A creation that's still unsent may be on its way, unless its key can't be sent yet.
internal fn Record.may_be_on_server(self) -> Bool {
  @creation != :rejected and (@key.is_permanent() or @key.is_provisional())
}

// Whether this is the earlier record, newly deleted, with just its permanent references.
internal spec fn Record.is_deletion_of(self, before: Record<T>) -> Bool {
  opaque

  claim if result { @key == before.key and @has_changes and @is_deleted() }

  @key == before.key
    and @creation == before.creation
    and @has_changes
    and @deletion == Deletion { revision: @revision, is_rejected: false }
    and identical(@former_targets, before.former_targets)
    and identical(@content.value, before.content.value)
    and (every name, target in @content.references {
      target.is_permanent() and before.content.references.get(name) == target
    })
    and every name, target in before.content.references {
      if target.is_permanent() { @content.references.get(name) == target }
    }
}

// Whether this is the earlier record, now known to be on the server. It forgets its former targets
// only if nothing is left to send.
internal spec fn Record.is_acceptance_of(self, before: Record<T>, has_changes: Bool) -> Bool {
  identical(self, Record {
    ..before,
    creation: :accepted,
    has_changes,
    former_targets: @former_targets,
  })
    and if has_changes {
      identical(@former_targets, before.former_targets)
    } else {
      @former_targets.is_empty()
    }
}

// Whether both hold the same deletion, though it may have been rejected in between.
internal spec fn Record.shares_deletion(self, other: Record<T>) -> Bool {
  @deletion is some(own) and other.deletion is some(theirs) and own.revision == theirs.revision
}

internal fn Record.deleted_at(take self, revision: Int) -> Record<T> {
  claim result.is_deletion_of(old self) and result.revision == revision

  deletion = Deletion { revision, is_rejected: false }
  var record = Record { ..self, has_changes: true, revision, deletion }
  record.content.references.retain((_, target) => target.is_permanent())
  record
}

// Whether the record refers to a permanent key, or remembers that it did.
internal spec fn Record.may_refer_to(self, key: RecordKey) -> Bool {
  @former_targets.has(key)
    or (key.is_permanent() and any _, target in @content.references { target == key })
}

internal spec fn Record.keeps_targets_of(self, before: Record<T>) -> Bool {
  opaque
  every key: RecordKey {
    if before.may_refer_to(key) { @may_refer_to(key) }
  }
}

// The permanent keys that the server's copy may refer to.
internal fn Record.possible_targets(self) -> List<RecordKey> {
  claim every key: RecordKey { result.has(key) == @may_refer_to(key) }

  @content.references.values().filter(target => target.is_permanent()) + @former_targets.keys()
}

// Takes over the targets of a record that this one replaces, for as long as it has to be sent.
internal fn Record.inherit(edit self, take earlier: Record<T>) {
  claim identical(self, Record { ..old self, former_targets: @former_targets })
  claim every key: RecordKey {
    @may_refer_to(key)
      == ((old self).may_refer_to(key) or (@has_changes and (old earlier).may_refer_to(key)))
  }

  claim every key in @former_targets {
    (old @former_targets).has(key) or (@has_changes and (old earlier).may_refer_to(key))
  }

  claim if (old self).is_sound(@revision)
      and every key in (old earlier).former_targets { key.is_permanent() } {
    @is_sound(@revision)
  }

  if not @has_changes { return }

  // Many edits can make the earlier set large, so it's moved and not copied.
  Record { content, former_targets, .. } = take earlier
  var targets = former_targets
  targets.add_all(@former_targets)
  spec inherited = targets
  for name, target in content.references {
    invariant every key in inherited { targets.has(key) }
    invariant every done, key in content.references {
      _rest.has(done)
        or not key.is_permanent()
        or @content.references.get(done) == key
        or targets.has(key)
    }

    if target.is_permanent() and @content.references.get(name) != target { targets.add(target) }
  }

  @former_targets = targets
}

// Whether the server has the record, and its permanent key is known.
internal fn Record.is_created(self) -> Bool { @creation == :accepted and not @key.is_provisional() }

// Whether there's nothing left to send, and no key left to learn.
internal fn Record.is_synced(self) -> Bool { not @has_changes and @key.is_permanent() }

// Whether the record has nothing to send, and has this value and these references.
internal fn Record.is_sent_as<T: Equal>(self, content: Content<T>) -> Bool {
  not @has_changes and @content.matches(content)
}

// What claims mean by `is_sent_as`. It's written out apart from `matches`, so that a slip there
// can't change both. As in marking, any two values that hold a NaN count as the same.
internal spec fn Record.is_sent_as_spec<T: Equal>(self, content: Content<T>) -> Bool {
  not @has_changes
    and @content.references == content.references
    and (@content.value == content.value
      or (@content.value != @content.value and content.value != content.value))
}

// Whether a server could make sense of all the record's keys.
internal spec fn Record.can_travel(self) -> Bool {
  (@key.is_permanent() or @key.is_provisional()) and @content.is_permanent()
}

// Only a record that the server could have been sent, as it is now, may count as sent.
internal spec fn Record.is_sound(self, last_revision: Int) -> Bool {
  (@has_changes or (@creation == :accepted and @can_travel()))
    and @revision <= last_revision
    and @key.parts.size > 0
    and (if @deletion is some(deletion) {
      @has_changes
        and @creation != :rejected
        and @can_travel()
        and deletion.revision <= @revision
        and (@is_created() or not deletion.is_rejected)
    })
    and (every target in @former_targets { @has_changes and target.is_permanent() })
    and every _, target in @content.references { target.parts.size > 0 }
}

// Whether a placeholder is anywhere in the record's key or its references.
internal spec fn Record.holds(self, placeholder: Placeholder) -> Bool {
  @key.holds(placeholder) or any _, target in @content.references { target.holds(placeholder) }
}

// Whether the only provisional key in the record is its own.
internal spec fn Record.holds_only_itself(self) -> Bool {
  every own: Placeholder {
    if @holds(own) { @key == own.key() }
  }
}

// Whether the record refers to a key, or holds it as a provisional key.
internal spec fn Record.names(self, key: RecordKey) -> Bool {
  (key.placeholder() is some(placeholder) and @holds(placeholder))
    or any _, target in @content.references { target == key }
}

// The same, for just one of its references, or with none for its own key.
internal spec fn Record.names_in(self, reference: Text?, key: RecordKey) -> Bool {
  if reference is some(name) {
    @content.references.get(name) is some(target) and (target == key or target.is_built_from(key))
  } else {
    @key.is_built_from(key)
  }
}

// Every key that the record refers to, and every provisional key that's part of one of those or of
// its own key. A record with a provisional key is thus among its own mentions.
internal fn Record.mentions(self) -> List<RecordKey> {
  claim every key: RecordKey { result.has(key) == @names(key) }

  var found = @key.provisional_keys()
  for _, target in @content.references {
    found.push(target)
    found.append(target.provisional_keys())
  }

  found
}

// Whether this has the same value and references as before, with each of their keys rewritten.
internal spec fn Content.is_rewrite_of(
  self,
  before: Content<T>,
  permanent: Map<Placeholder, RecordKey>,
) -> Bool {
  identical(@value, before.value)
    and (every name, _ in @references { before.references.has(name) })
    and every name, target in before.references {
      @references.get(name) is some(now) and now.is_rewrite_of(target, permanent)
    }
}

internal spec fn Record.differs_only_in_targets(self, before: Record<T>) -> Bool {
  @key == before.key
    and @creation == before.creation
    and @has_changes == before.has_changes
    and @revision == before.revision
    and @deletion == before.deletion
    and identical(@former_targets, before.former_targets)
    and identical(@content.value, before.content.value)
    and every name: Text {
      @content.references.has(name) == before.content.references.has(name)
    }
}

// Whether this is the earlier record with its references rewritten, but not its own key.
internal spec fn Record.is_redirect_of(
  self,
  before: Record<T>,
  permanent: Map<Placeholder, RecordKey>,
) -> Bool {
  @differs_only_in_targets(before) and @content.is_rewrite_of(before.content, permanent)
}

// The server has a record whose key is confirmed.
internal spec fn Record.creation_after(self, permanent: Map<Placeholder, RecordKey>) -> Creation {
  if @key.placeholder() is some(own) and permanent.has(own) { :accepted } else { @creation }
}

// Whether this is what a confirmation should make of an earlier record. One with a revision after
// last_revision is the result of a merge.
internal spec fn Record.continues<T: Equal>(
  self,
  before: Record<T>,
  permanent: Map<Placeholder, RecordKey>,
  last_revision: Int,
) -> Bool {
  opaque

  claim if result { @key.is_rewrite_of(before.key, permanent) }

  creation = before.creation_after(permanent)
  @key.is_rewrite_of(before.key, permanent)
    and if @revision > last_revision {
      (@has_changes or before.is_sent_as_spec(@content))
        and (@creation == creation or creation == :unsent)
        and @keeps_targets_of(before)
        and if before.has_changes { @is_deleted() == before.is_deleted() }
    } else {
      @content.is_rewrite_of(before.content, permanent)
        and @has_changes == before.has_changes
        and @creation == creation
        and @revision == before.revision
        and @deletion == before.deletion
        and identical(@former_targets, before.former_targets)
    }
}

internal fn Content.rewritten<T: Copy>(self, permanent: Map<Placeholder, RecordKey>) -> Content<T> {
  claim result.is_rewrite_of(self, permanent)
  claim every name, target in @references {
    result.references.get(name) == target.rewritten(permanent)
  }

  var references = Map<Text, RecordKey>()
  for name, target in @references { references[name] = target.rewritten(permanent) }
  Content { value: @value, references }
}

internal fn Record.rewritten<T: Copy>(self, permanent: Map<Placeholder, RecordKey>) -> Record<T> {
  claim result.key == @key.rewritten(permanent) and result.key.is_rewrite_of(@key, permanent)
  claim result.content.is_rewrite_of(@content, permanent)
  claim result.creation == @creation
    and result.has_changes == @has_changes
    and result.revision == @revision
    and result.deletion == @deletion
    and identical(result.former_targets, @former_targets)
  claim result.keeps_targets_of(self)
  claim if every _, key in permanent { key.is_permanent() } {
    every placeholder: Placeholder {
      if result.holds(placeholder) { @holds(placeholder) and not permanent.has(placeholder) }
    }
  }

  claim if @is_sound(@revision) and every own, key in permanent { key.can_replace(own) } {
    result.is_sound(@revision)
  }

  Record { ..self, key: @key.rewritten(permanent), content: @content.rewritten(permanent) }
}

// The server has a merged record if it had either half.
internal table merged_creation(local: Creation, loaded: Creation) -> Creation {
  :accepted | _         => :accepted
  _         | :accepted => :accepted
  :unsent   | :unsent   => :unsent
  _         | _         => :rejected
}

// Whether merging a record that moves with the one in its place would delete what's still wanted.
internal table is_deletion_clash(
  mover_is_deleted: Bool,
  resident_is_deleted: Bool,
  resident_has_changes: Bool,
) -> Bool {
  false | true  | _    => true
  true  | false | true => true
  _     | _     | _    => false
}
