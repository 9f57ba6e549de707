// Lemmas about the records that `delete` marks.

part of provisional

proof fn deletion_is_sound<T: Copy>(before: Record<T>, after: Record<T>, last_revision: Int) {
  require before.is_sound(last_revision), before.may_be_on_server()
  require after.is_deletion_of(before), after.revision <= last_revision

  claim after.is_sound(last_revision)
    and after.holds_only_itself()
    and after.keeps_targets_of(before)
}

proof fn changes_stay_in_place<T: Owned + Copy>(
  earlier: Records<T>,
  later: Records<T>,
  key: RecordKey,
) {
  require identical(later.confirmed, earlier.confirmed)

  claim later.keeps_changes(earlier, key) or any current, before in earlier.shelf.records {
    current.is_rewrite_of(key, earlier.confirmed)
      and not identical(later.shelf.records.get(current), some(before))
      and not (later.shelf.records.get(current) is some(after)
        and after.is_deleted()
        and after.revision > earlier.last_revision)
  }
}
