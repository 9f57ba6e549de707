// A record, and the keys that it depends on.

import ./keys { Placeholder, RecordKey }

// What the app puts in a record. Keys go in references, under names such as "customer", since the
// collection can't rewrite a key that's inside the value.
pub data Content<T> { value: T, references: Map<Text, RecordKey> = Map() }

pub fn Content.new(take value: T) -> Content<T> { Content { value } }

// Adds a reference, or replaces the one that has this name.
pub fn Content.with_reference(take self, name: Str, take target: RecordKey) -> Content<T> {
  var content = self
  content.references[name] = target
  content
}

internal fn Content.matches<T: Equal>(self, other: Content<T>) -> Bool {
  claim if self == other { result }

  // A value that holds a NaN equals nothing. If it didn't match, it would be sent forever.
  are_incomparable = @value != @value and other.value != other.value
  @references == other.references and (@value == other.value or are_incomparable)
}

internal spec fn Content.is_permanent(self) -> Bool {
  every _, target in @references { target.is_permanent() }
}

// Whether the server has the record.
pub type Creation = unsent | accepted | rejected

// A deletion that the server hasn't accepted yet.
pub data Deletion {
  // The record's revision when it was deleted. Loads leave this alone, so it tells one deletion
  // from a later one under the same key.
  revision: Int,
  is_rejected: Bool,
}

pub data Record<T> {
  key: RecordKey,
  content: Content<T>,
  creation: Creation,
  // Whether the content, or the deletion, still has to be sent.
  has_changes: Bool,
  // Higher for content that was set later, and never the same for two records.
  revision: Int,
  // The permanent keys that it has stopped referring to since it last had no changes, or that a
  // merge left out. The server's copy may still refer to them.
  former_targets: Set<RecordKey> = Set(),
  deletion: Deletion? = none,
}

// If a ready record is deleted, then what's to be sent is its deletion.
pub fn Record.is_deleted(self) -> Bool { @deletion is not none }

// Whether the server refused the record's creation or its deletion.
internal fn Record.is_rejected(self) -> Bool {
  @creation == :rejected or (@deletion is some(deletion) and deletion.is_rejected)
}

// A creation that's still unsent may be on its way, unless its key can't be sent yet.
internal fn Record.may_be_on_server(self) -> Bool {
  @creation != :rejected and (@key.is_permanent() or @key.is_provisional())
}

internal fn Record.deleted_at(take self, revision: Int) -> Record<T> {
  deletion = Deletion { revision, is_rejected: false }
  var record = Record { ..self, has_changes: true, revision, deletion }
  record.content.references.retain((_, target) => target.is_permanent())
  record
}

// The permanent keys that the server's copy may refer to.
internal fn Record.possible_targets(self) -> List<RecordKey> {
  @content.references.values().filter(target => target.is_permanent()) + @former_targets.keys()
}

// Takes over the targets of a record that this one replaces, for as long as it has to be sent.
internal fn Record.inherit(edit self, take earlier: Record<T>) {
  if not @has_changes { return }

  // Many edits can make the earlier set large, so it's moved and not copied.
  var targets = take earlier.former_targets
  targets.add_all(@former_targets)
  for name, target in earlier.content.references {
    if target.is_permanent() and @content.references.get(name) != target { targets.add(target) }
  }

  @former_targets = targets
}

// Whether the server has the record, and its permanent key is known.
internal fn Record.is_created(self) -> Bool { @creation == :accepted and not @key.is_provisional() }

// Whether there's nothing left to send, and no key left to learn.
internal fn Record.is_synced(self) -> Bool { not @has_changes and @key.is_permanent() }

// Whether a server could make sense of all the record's keys.
internal spec fn Record.can_travel(self) -> Bool {
  (@key.is_permanent() or @key.is_provisional()) and @content.is_permanent()
}

// Only a record that the server could have been sent, as it is now, may count as sent.
internal spec fn Record.is_sound(self, last_revision: Int) -> Bool {
  (@has_changes or (@creation == :accepted and @can_travel()))
    and @revision <= last_revision
    and @key.parts.size > 0
    and (if @deletion is some(deletion) {
      @has_changes
        and @creation != :rejected
        and @can_travel()
        and deletion.revision <= @revision
        and (@is_created() or not deletion.is_rejected)
    })
    and (every target in @former_targets { @has_changes and target.is_permanent() })
    and every _, target in @content.references { target.parts.size > 0 }
}

// Whether a placeholder is anywhere in the record's key or its references.
internal spec fn Record.holds(self, placeholder: Placeholder) -> Bool {
  @key.holds(placeholder) or any _, target in @content.references { target.holds(placeholder) }
}

// Whether the record refers to a key, or holds it as a provisional key.
internal spec fn Record.names(self, key: RecordKey) -> Bool {
  (key.placeholder() is some(placeholder) and @holds(placeholder))
    or any _, target in @content.references { target == key }
}

// The same, for just one of its references, or with none for its own key.
internal spec fn Record.names_in(self, reference: Text?, key: RecordKey) -> Bool {
  if reference is some(name) {
    @content.references.get(name) is some(target) and (target == key or target.is_built_from(key))
  } else {
    @key.is_built_from(key)
  }
}

// Every key that the record refers to, and every provisional key that's part of one of those or of
// its own key. A record with a provisional key is thus among its own mentions.
internal fn Record.mentions(self) -> List<RecordKey> {
  claim every key: RecordKey { result.has(key) == @names(key) }

  var found = @key.provisional_keys()
  for _, target in @content.references {
    found.push(target)
    found.append(target.provisional_keys())
  }

  found
}

// Whether this has the same value and references as before, with each of their keys rewritten.
internal spec fn Content.is_rewrite_of(
  self,
  before: Content<T>,
  permanent: Map<Placeholder, RecordKey>,
) -> Bool {
  identical(@value, before.value)
    and (every name, _ in @references { before.references.has(name) })
    and every name, target in before.references {
      @references.get(name) is some(now) and now.is_rewrite_of(target, permanent)
    }
}

internal spec fn Record.differs_only_in_targets(self, before: Record<T>) -> Bool {
  @key == before.key
    and @creation == before.creation
    and @has_changes == before.has_changes
    and @revision == before.revision
    and identical(@content.value, before.content.value)
    and every name: Text {
      @content.references.has(name) == before.content.references.has(name)
    }
}

// Whether this is the earlier record with its references rewritten, but not its own key.
internal spec fn Record.is_redirect_of(
  self,
  before: Record<T>,
  permanent: Map<Placeholder, RecordKey>,
) -> Bool {
  @differs_only_in_targets(before) and @content.is_rewrite_of(before.content, permanent)
}

// Whether this is what a confirmation should make of an earlier record. One with a revision after
// last_revision is the result of a merge.
internal spec fn Record.continues(
  self,
  before: Record<T>,
  permanent: Map<Placeholder, RecordKey>,
  last_revision: Int,
) -> Bool {
  opaque

  claim if result { @key.is_rewrite_of(before.key, permanent) }

  is_confirmed = before.key.placeholder() is some(own) and permanent.has(own)
  creation: Creation = if is_confirmed { :accepted } else { before.creation }
  @key.is_rewrite_of(before.key, permanent)
    and if @revision > last_revision {
      (@has_changes or not before.has_changes)
        and (@creation == creation or @creation == :accepted or creation == :unsent)
    } else {
      @content.is_rewrite_of(before.content, permanent)
        and @has_changes == before.has_changes
        and @creation == creation
        and @revision == before.revision
    }
}

internal fn Record.rewritten<T: Copy>(self, permanent: Map<Placeholder, RecordKey>) -> Record<T> {
  claim result.key == @key.rewritten(permanent) and result.key.is_rewrite_of(@key, permanent)
  claim result.content.is_rewrite_of(@content, permanent)
  claim result.creation == @creation
    and result.has_changes == @has_changes
    and result.revision == @revision
  claim if every _, key in permanent { key.is_permanent() } {
    every placeholder: Placeholder {
      if result.holds(placeholder) { @holds(placeholder) and not permanent.has(placeholder) }
    }
  }

  claim if @is_sound(@revision) and every own, key in permanent { key.can_replace(own) } {
    result.is_sound(@revision)
  }

  var references = Map<Text, RecordKey>()
  for name, target in @content.references { references[name] = target.rewritten(permanent) }
  content = Content { value: @content.value, references }
  Record { ..self, key: @key.rewritten(permanent), content }
}

// The server has a merged record if it had either half.
internal table merged_creation(local: Creation, loaded: Creation) -> Creation {
  :accepted | _         => :accepted
  _         | :accepted => :accepted
  :unsent   | :unsent   => :unsent
  _         | _         => :rejected
}

// Whether merging a record that moves with the one in its place would delete what's still wanted.
internal table is_deletion_clash(
  mover_is_deleted: Bool,
  resident_is_deleted: Bool,
  resident_has_changes: Bool,
) -> Bool {
  false | true  | _    => true
  true  | false | true => true
  _     | _     | _    => false
}
