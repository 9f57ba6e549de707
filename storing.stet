// Stores one record under a new revision, or plans to store several.

part of provisional

// Stores a record in place of any that has its key. For as long as it has to be sent, it remembers
// what that one and merged_with referred to.
fn Records.store(
  edit self,
  take key: RecordKey,
  take content: Content<T>,
  creation: Creation,
  has_changes: Bool,
  deletion: Deletion? = none,
  take merged_with: Record<T>? = none,
) {
  proved require @last_revision < Size.largest()
  proved require @is_admitted(key)
    or (key.placeholder() is some(own) and own.serial <= @last_serial and not @confirmed.has(own))
  proved require every _, target in content.references {
    @is_admitted(target) and @has_live_parts(target)
  }

  proved require @has_live_parts(key)
  proved require if deletion is some(kept) {
    kept.revision <= @last_revision
      and has_changes
      and creation == :accepted
      and key.is_permanent()
      and content.is_permanent()
  }

  proved require if merged_with is some(loaded) { loaded.former_targets.is_empty() }
  proved require has_changes
    or (creation == :accepted and key.is_permanent() and content.is_permanent())

  claim @last_revision == old @last_revision + 1 and @differs_only_at(old self, old key)
  claim @shelf.records.get(old key) is some(after)
    and identical(after.content, old content)
    and after.creation == creation
    and after.has_changes == has_changes
    and after.revision == @last_revision
    and after.deletion == deletion
  claim if has_changes and @shelf.records.get(old key) is some(after) {
    (if (old @shelf.records).get(old key) is some(before) { after.keeps_targets_of(before) })
      and if (old merged_with) is some(loaded) { after.keeps_targets_of(loaded) }
  }

  @last_revision += 1
  var record = Record { key, content, creation, has_changes, revision: @last_revision, deletion }
  prove record.is_sound(record.revision)
  if take merged_with is some(loaded) { record.inherit(loaded) }
  prove record.is_sound(record.revision)
  if @shelf.remove(record.key) is some(earlier) { record.inherit(earlier) }
  prove record.is_sound(record.revision)
  @shelf.put(record)
}

// The records that a confirmation or a deletion will store, by their keys, and the last revision
// once it has. Either call can be refused partway, so it plans them all before it changes anything.
type Plan<T: Owned + Copy> { replacements: Map<RecordKey, Record<T>>, last_revision: Size }

fn Plan.put(edit self, take record: Record<T>) {
  proved require record.revision <= Size.largest()

  @last_revision = max(@last_revision, record.revision)
  @replacements[record.key] = record
}
