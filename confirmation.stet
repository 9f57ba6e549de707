// Works out all that a confirmation will change, without changing anything.

part of provisional

// The records that are to replace those that mention a placeholder.
type Plan<T: Owned + Copy> { replacements: Map<RecordKey, Record<T>>, last_revision: Int }

fn Plan.put(edit self, take record: Record<T>) { @replacements[record.key] = record }

spec fn Records.is_sound(self, plan: Plan<T>, placeholder: Placeholder) -> Bool {
  plan.last_revision >= @last_revision and every key, record in plan.replacements {
    record.key == key
      and record.is_sound(plan.last_revision)
      and @holds_only_pending(record)
      and not record.holds(placeholder)
  }
}

fn Records.plan_confirmation(self, placeholder: Placeholder, permanent: RecordKey) -> Plan<T>
    fails Refusal {
  proved require permanent.can_replace(placeholder)

  claim if succeeds { @is_sound(result, placeholder) }
  claim if succeeds and @shelf.records.has(placeholder.key()) { result.replacements.has(permanent) }
  claim if succeeds {
    every key in @shelf.mentioning(placeholder.key()) {
      if not key.holds(placeholder) { result.replacements.has(key) }
    }
  }

  var plan = Plan<T> { replacements: Map(), last_revision: @last_revision }
  affected = @mentioning(placeholder.key())
  for at, record in affected {
    invariant @is_sound(plan, placeholder)
    invariant every done in affected[..at] {
      if not done.key.holds(placeholder) { plan.replacements.has(done.key) }
    }

    invariant every done in affected[..at] {
      if done.key == placeholder.key() { plan.replacements.has(permanent) }
    }

    @plan_rewrite(edit plan, record, placeholder, permanent)
  }

  plan
}

fn Records.plan_rewrite(
  self,
  edit plan: Plan<T>,
  record: Record<T>,
  placeholder: Placeholder,
  permanent: RecordKey,
) fails Refusal {
  proved require permanent.can_replace(placeholder)
  proved require @is_sound(plan, placeholder) and @stores(record)

  claim if succeeds { @is_sound(plan, placeholder) }
  claim every key, _ in old plan.replacements { plan.replacements.has(key) }
  claim if succeeds and not record.key.holds(placeholder) { plan.replacements.has(record.key) }
  claim if succeeds and record.key == placeholder.key() { plan.replacements.has(permanent) }

  change = Map.of_pairs([(placeholder, permanent)])
  var moved = record.rewritten(change)
  if record.key == placeholder.key() { moved.creation = :accepted }

  // The record that's already there may mention the placeholder too, or be this very record.
  if not plan.replacements.has(moved.key) and @shelf.records.get(moved.key) is some(resident) {
    plan.put(resident.rewritten(change))
  }

  if moved.key == record.key { return }
  if plan.replacements.get(moved.key) is some(resident) {
    plan.last_revision += 1
    moved = @merged(moved, resident, plan.last_revision).rewritten(change)
  }

  plan.put(moved)
}

// The result needs a new revision, so that a send of either half isn't taken for a send of it.
fn Records.merged(self, local: Record<T>, loaded: Record<T>, revision: Int) -> Record<T>
    fails Refusal {
  claim if succeeds { result.key == loaded.key and result.revision == revision }
  claim if succeeds and loaded.is_sound(revision) { result.is_sound(revision) }
  claim if succeeds and @holds_only_pending(loaded) { @holds_only_pending(result) }

  content = @admit_content(@merge(local, loaded))

  // The server can't have been sent a provisional reference.
  is_new = content.references.any((_, target) => not target.is_permanent())
  Record {
    key: loaded.key,
    content,
    creation: records.merged_creation(local.creation, loaded.creation),
    has_changes: local.has_changes or loaded.has_changes or is_new,
    revision,
  }
}
