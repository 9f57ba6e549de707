// Lemmas about one record that a confirmation moves, and its merge with another.

part of provisional

proof fn deleted_moves_alone<T: Owned + Copy>(
  book: Records<T>,
  record: Record<T>,
  own: Placeholder,
) {
  require book.stores(record), record.key.holds(own)

  claim record.is_deleted() == book.is_deleted(own.key())
  claim if record.is_deleted() { record.key == own.key() }
}

// What the checks for clashes have ruled out, for a moved record and any that's in its new place.
proof fn record_arrives<T: Owned + Copy + Equal>(
  book: Records<T>,
  record: Record<T>,
  moved: Record<T>,
  plan: Plan<T>,
  change: Change,
) {
  require book.can_carry_out(plan, change), book.can_move_next(record, plan, change)
  require moved.key.is_rewrite_of(record.key, change.permanent),
    not moved.key.holds(change.placeholder)
  require moved.creation
    == if record.key == change.placeholder.key() { :accepted } else { record.creation }

  claim moved.creation == record.creation_after(change.permanent)
  claim book.brings(moved.creation, moved.key, change.permanent)
  claim if record.is_deleted() { record.key == change.placeholder.key() }
  claim if book.shelf.records.has(moved.key) { book.collide_at(moved.key, change.permanent) }
  claim if (plan.replacements.get(moved.key) else book.shelf.records.get(moved.key))
      is some(resident) {
    book.brings(resident.creation, moved.key, change.permanent)
      and (record.is_deleted() == resident.is_deleted() or not resident.has_changes)
      and (moved.creation == resident.creation
        or moved.creation == :unsent
        or resident.creation == :unsent)
  }

  deleted_moves_alone(book, record, change.placeholder)
  keys.rewrite_leaves_alone(moved.key, change.permanent)
  prove not book.deletion_clash_at(moved.key, change.permanent)
}

// A merge either inherits a half's targets before its content is rewritten, or is the same as it.
proof fn merge_keeps_targets<T: Copy + Equal>(
  half: Record<T>,
  before: Record<T>,
  after: Record<T>,
  change: Change,
) {
  require half.is_sound(half.revision), after.is_redirect_of(before, change.permanent)
  require before.keeps_targets_of(half) or half.is_sent_as_spec(after.content)

  claim after.keeps_targets_of(half)

  prove every key: RecordKey {
    if key.is_permanent() { key.is_rewrite_of(key, change.permanent) }
  }
}

proof fn merge_can_be_stored<T: Owned + Copy + Equal>(
  book: Records<T>,
  local: Record<T>,
  loaded: Record<T>,
  kept: Content<T>,
  after: Record<T>,
  change: Change,
) {
  require local.is_sound(local.revision), book.can_store(loaded, change)
  require after.key == loaded.key, after.content.is_rewrite_of(kept, change.permanent)
  require after.has_changes
    or (loaded.is_sent_as_spec(after.content) and after.creation == :accepted)
  require every key in after.former_targets {
    after.has_changes and (local.may_refer_to(key) or loaded.may_refer_to(key))
  }

  require if after.deletion is some(deletion) {
    identical(kept, loaded.content)
      and kept.is_permanent()
      and after.key.is_permanent()
      and after.has_changes
      and after.creation == :accepted
      and deletion.revision == after.revision
  } else {
    every _, target in kept.references { book.is_admitted(target) and book.has_live_parts(target) }
  }

  claim book.can_store(after, change)

  rewrite_only_settles_content(kept, after.content, change)
}

// `merged` sees its halves with their keys rewritten. This leads back to them as they were, and to
// any records that an earlier merge of the same confirmation put into the resident.
proof fn merge_continues_halves<T: Owned + Copy + Equal>(
  book: Records<T>,
  after: Record<T>,
  mover: Record<T>,
  resident: Record<T>,
  local: Record<T>,
  loaded: Record<T>,
  change: Change,
) {
  require book.stores(mover), resident.is_sound(resident.revision)
  require local.continues(mover, change.permanent, local.revision), local.key == resident.key
  require loaded.is_redirect_of(resident, change.permanent)
  require local.keeps_targets_of(mover), loaded.keeps_targets_of(resident)
  require book.joins(after, local, loaded, change.permanent), after.revision > book.last_revision
  require mover.is_deleted() == resident.is_deleted() or not resident.has_changes
  require local.creation == loaded.creation
    or local.creation == :unsent
    or loaded.creation == :unsent

  claim book.is_merge_of(after, mover, resident, change.permanent)
  claim after.continues(mover, change.permanent, book.last_revision)
  claim after.keeps_targets_of(resident)
  claim after.has_changes or resident.is_sent_as_spec(after.content)
  claim every _, before in book.shelf.records {
    if resident.continues(before, change.permanent, book.last_revision) {
      after.continues(before, change.permanent, book.last_revision)
    }
  }

  rewrite_leaves_sent_content(mover, local, after.content, change.permanent)
  rewrite_leaves_sent_content(resident, loaded, after.content, change.permanent)
  prove after.keeps_targets_of(mover) and after.keeps_targets_of(resident)
  targets_carry_on(resident, after, change.permanent, book.last_revision)
  prove every _, before in book.shelf.records {
    if resident.continues(before, change.permanent, book.last_revision) {
      after.has_changes or before.is_sent_as_spec(after.content)
    }
  } by {
    sent_content_carries_on(before, resident, after, change.permanent, book.last_revision)
  }
}

// A record that was sent has only permanent references, which a rewrite leaves as they are.
proof fn rewrite_leaves_sent_content<T: Copy + Equal>(
  before: Record<T>,
  after: Record<T>,
  content: Content<T>,
  permanent: Map<Placeholder, RecordKey>,
) {
  require before.is_sound(before.revision), after.has_changes == before.has_changes
  require after.content.is_rewrite_of(before.content, permanent)

  claim after.is_sent_as_spec(content) == before.is_sent_as_spec(content)

  prove before.has_changes or after.content.references == before.content.references
}

proof fn targets_carry_on<T: Copy + Equal>(
  middle: Record<T>,
  after: Record<T>,
  permanent: Map<Placeholder, RecordKey>,
  last_revision: Int,
) {
  require after.keeps_targets_of(middle)

  claim every before: Record<T> {
    if middle.continues(before, permanent, last_revision) { after.keeps_targets_of(before) }
  }

  prove every key: RecordKey {
    if key.is_permanent() { key.is_rewrite_of(key, permanent) }
  }
}

proof fn sent_content_carries_on<T: Copy + Equal>(
  before: Record<T>,
  middle: Record<T>,
  after: Record<T>,
  permanent: Map<Placeholder, RecordKey>,
  last_revision: Int,
) {
  require before.is_sound(last_revision), middle.continues(before, permanent, last_revision)
  require after.has_changes or middle.is_sent_as_spec(after.content)

  claim after.has_changes or before.is_sent_as_spec(after.content)

  sent_content_is_continued(before, middle, permanent, last_revision)
}
