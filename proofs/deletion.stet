// Lemmas about deleted records and their keys.

part of provisional

proof fn rewrite_reaches_the_same<T: Owned + Copy>(
  book: Records<T>,
  given: RecordKey,
  current: RecordKey,
) {
  require current.is_rewrite_of(given, book.confirmed)

  claim every deleted: RecordKey {
    book.reaches_deleted(given, deleted) == book.names_deleted(current, deleted)
  }

  // A provisional key that still has its record isn't confirmed, so a rewrite leaves it in.
  keys.rewrite_keeps_unconfirmed(given, current, book.confirmed)
}

proof fn deleted_moves_alone<T: Owned + Copy>(
  book: Records<T>,
  record: Record<T>,
  own: Placeholder,
) {
  require book.stores(record), record.key.holds(own)

  claim record.is_deleted() == book.is_deleted(own.key())
  claim if record.is_deleted() { record.key == own.key() }
}

proof fn deletion_is_sound<T: Copy>(before: Record<T>, after: Record<T>, last_revision: Int) {
  require before.is_sound(last_revision), before.may_be_on_server()
  require after.is_deletion_of(before), after.revision <= last_revision

  claim after.is_sound(last_revision)
    and after.holds_only_itself()
    and after.keeps_targets_of(before)
}

proof fn targets_carry_on<T: Copy + Equal>(
  middle: Record<T>,
  after: Record<T>,
  permanent: Map<Placeholder, RecordKey>,
  last_revision: Int,
) {
  require after.keeps_targets_of(middle)

  claim every before: Record<T> {
    if middle.continues(before, permanent, last_revision) { after.keeps_targets_of(before) }
  }

  prove every key: RecordKey {
    if key.is_permanent() { key.is_rewrite_of(key, permanent) }
  }
}

proof fn changes_stay_in_place<T: Owned + Copy>(
  earlier: Records<T>,
  later: Records<T>,
  key: RecordKey,
) {
  require identical(later.confirmed, earlier.confirmed)

  claim later.keeps_changes(earlier, key) or any current, before in earlier.shelf.records {
    current.is_rewrite_of(key, earlier.confirmed)
      and not identical(later.shelf.records.get(current), some(before))
      and not (later.shelf.records.get(current) is some(after)
        and after.is_deleted()
        and after.revision > earlier.last_revision)
  }
}
