// A slow, plain version of the collection, which shares no code with it. A key is a list of words,
// such as ["line", "order?1", "2"], and every question is answered by reading all the rows.

pub type Words = List<Text>
pub type Targets = Map<Text, Words>
pub type State = local | on_server | refused

pub data Row {
  key: Words,
  value: Text,
  targets: Targets,
  state: State,
  is_dirty: Bool,
  stamp: Int,
  // Each final key that it has held or been loaded with, from when it was last clean until now.
  seen: Set<Words>,
  deleted_at: Int? = none,
  is_deletion_refused: Bool = false,
}

// The rows are in the order in which they were last changed.
pub data Model {
  rows: List<Row> = [],
  answers: Map<Text, Words> = Map(),
  issued: Int = 0,
  clock: Int = 0,
  // A reference that each merge adds, though neither half had it.
  added_by_merge: Words?,
}

// A call may have changed the model before it fails, so the caller goes back to a copy.
pub data Refused {}

fn is_temporary(word: Str) -> Bool { word.contains("?") }
fn is_final(key: Words) -> Bool { not key.any(word => is_temporary(word)) }
fn owner_of(word: Str) -> Words { [word.cut('?').0, word] }

fn is_owner(key: Words) -> Bool {
  key.size == 2 and is_temporary(key[1]) and owner_of(key[1]) == key
}

fn finals(targets: Targets) -> List<Words> { targets.values().filter(words => is_final(words)) }

fn insist(condition: Bool) {
  if not condition { fail Refused {} }
}

fn Model.merged(self, local: Targets, loaded: Targets) -> Targets {
  var all = copy loaded
  for name, words in local { all[name] = words }
  if @added_by_merge is some(words) { all["added"] = words }
  all
}

pub fn Model.current(self, key: Words) -> Words {
  key.flat_map(word => if @answers.get(word) is some(answer) { copy answer[1..] } else { [word] })
}

pub fn Model.row(self, key: Words) -> Row? {
  try @rows.first_where(row => row.key == @current(key))
}

fn Model.at(self, key: Words) -> Int {
  @rows.find_where(row => row.key == @current(key)) else fail Refused {}
}

fn Model.checked(self, key: Words) -> Words {
  insist(@current(key).all(word => not is_temporary(word) or @row(owner_of(word)) is not none))
  @current(key)
}

fn Model.write(edit self, key: Words, value: Str, targets: Targets, state: State, is_dirty: Bool) {
  checked = Map.of_pairs(targets.map((name, words) => (copy name, @checked(words))))
  var seen = Set.of(finals(checked))
  if is_dirty and @row(key) is some(earlier) { seen.add_all(earlier.seen) }
  @clock += 1
  @rows.retain(row => row.key != key)
  @rows.push(Row { key, value, targets: checked, state, is_dirty, stamp: @clock, seen })

  // Not even a merge may mention a deleted row's temporary key.
  insist(not @rows.any(row => row.is_deleted() and is_owner(row.key) and @newest().needs(row)))
}

fn Model.newest(self) -> edit Row { @rows[@rows.size - 1] }

fn Model.write_for_user(edit self, key: Words, value: Str, targets: Targets, state: State) {
  insist(not @rows.any(row => row.is_deleted() and row.key == key))
  @write(key, value, targets, state, true)
  insist(not @rows.any(row => row.is_deleted() and @newest().needs(row)))
}

pub fn Model.create(edit self, kind: Str, value: Str, targets: Targets) {
  @write_for_user([kind, "{kind}?{@issued + 1}"], value, targets, :local)
  @issued += 1
}

pub fn Model.add(edit self, key: Words, value: Str, targets: Targets) {
  insist(@row(key) is none)
  @write_for_user(@checked(key), value, targets, :local)
}

pub fn Model.update(edit self, key: Words, value: Str, targets: Targets) {
  @write_for_user(@current(key), value, targets, @rows[@at(key)].state)
}

pub fn Model.delete(edit self, keys: [Words]) {
  given = keys.map(key => copy @rows[@at(key)])
  staying = @rows.filter(row => not row.is_deleted() and not given.has(row))
  for key in keys {
    row = @row(key) else continue
    if row.is_deleted() { continue }
    insist(not staying.any(other => other.needs(row)))
    if row.state == :refused or not (is_final(row.key) or is_owner(row.key)) {
      @rows.retain(each => each.key != row.key)
    } else {
      var targets = copy row.targets
      targets.retain((_, words) => is_final(words))
      @write(row.key, row.value, targets, row.state, true)
      @newest().deleted_at = @clock
    }
  }
}

pub fn Model.load(edit self, key: Words, value: Str, targets: Targets) {
  insist(is_final(@current(key)) and targets.all((_, words) => is_final(@current(words))))
  insist(@row(key)?.state != :refused)
  if @row(key) is some(row) and row.is_deleted() {
    @write(row.key, value, targets, :on_server, true)
    @newest().deleted_at = row.deleted_at
    @newest().is_deletion_refused = row.is_deletion_refused
  } else if @row(key) is some(row) and row.is_dirty {
    @write(row.key, "{row.value}+{value}", @merged(row.targets, targets), :on_server, true)
    loaded = targets.map((_, words) => @current(words))
    @newest().seen.extend(loaded)
  } else {
    @write(@current(key), value, targets, :on_server, false)
  }
}

pub fn Model.confirm(edit self, key: Words, permanent: Words) {
  answer = @current(permanent)
  insist(is_owner(key) and is_final(answer) and answer[0] == key[0])
  if @answers.get(key[1]) is some(earlier) { return insist(earlier == answer) }
  insist(@rows[@at(key)].state != :refused)
  before = copy self
  @rows[@at(key)].state = :on_server
  @answers[key[1]] = answer

  if before.row(answer) is none {
    lacked = before.rows.filter(row => row.state != :on_server).map(row => @current(row.key))
    insist(lacked.all(shared => lacked.count(each => each == shared) == 1))
  }

  for refused in @rows.filter(row => row.state == :refused) {
    insist(
      not @rows.any(row => row.state == :on_server and @current(row.key) == @current(refused.key))
    )
  }

  for index in 0..@rows.size {
    for name, words in copy @rows[index].targets { @rows[index].targets[name] = @current(words) }
    @rows[index].seen.extend(finals(@rows[index].targets))
  }

  for row in @rows.filter(each => each.key.has(key[1])) {
    moved = @current(row.key)
    if @row(moved) is some(other) and (row.is_deleted() or other.is_deleted()) {
      for half in [row, other] {
        insist(half.is_deleted() or (half.key == moved and not half.is_dirty))
      }

      @rows.retain(each => each.key != row.key)
      @write(moved, other.value, other.targets, :on_server, true)
      @newest().deleted_at = @clock
      @newest().is_deletion_refused = other.is_deletion_refused
      @newest().seen.add_all(row.seen)
    } else if @row(moved) is some(other) {
      states = [row.state, other.state]
      state: State = if states.has(:on_server) {
        :on_server
      } else if states.has(:refused) {
        :refused
      } else {
        :local
      }

      @rows.retain(each => each.key != row.key)
      value = "{row.value}+{other.value}"
      var targets = @merged(row.targets, other.targets)
      for _, edit words in targets { words = @current(words) }
      is_dirty =
        [row, other].any(half => half.is_dirty or half.value != value or half.targets != targets)

      @write(moved, value, targets, state, is_dirty)
      if is_dirty { @newest().seen.add_all(row.seen) }
    } else {
      for edit each in @rows {
        if each.key == row.key { each.key = moved }
      }
    }
  }
}

pub fn Model.retire(edit self, key: Words) {
  insist(is_owner(key) and not @rows.any(row => row.key == key))
  @answers.swap_remove(key[1])
}

pub fn Model.mark_sent(edit self, sent: Row) {
  insist(@rows[@at(sent.key)].state != :refused)
  if sent.is_deleted() {
    return @rows.retain(each => each.deleted_at != sent.deleted_at)
  }

  edit row = @rows[@at(sent.key)]
  row.state = :on_server
  if row.stamp == sent.stamp {
    row.is_dirty = false
    row.seen = Set.of(finals(row.targets))
  }
}

pub fn Model.reject(edit self, key: Words) {
  at = @at(key)
  is_creation = @rows[at].state != :on_server or is_owner(@rows[at].key)
  if not @rows[at].is_deleted() {
    insist(is_creation)
    @rows[at].state = :refused
    @rows[at].is_dirty = true
  } else if is_creation {
    _ = @rows.remove(at)
  } else {
    @rows[at].is_deletion_refused = true
  }
}

pub fn Model.retry(edit self, key: Words) {
  edit row = @rows[@at(key)]
  if row.state == :refused { row.state = :local }
  row.is_deletion_refused = false
}

pub fn Model.remove(edit self, keys: [Words]) {
  going = keys.map(key => copy @rows[@at(key)])
  staying = @rows.filter(row => not going.has(row))
  for gone in going {
    if gone.state != :on_server or is_owner(gone.key) {
      insist(not staying.any(row => row.is_dirty and row.needs(gone)))
    }
  }

  @rows = staying
}

pub fn Model.clear(edit self, kinds: [Text]) -> List<Words> {
  going = @rows.filter(
    row => kinds.has(row.key[0])
      and is_final(row.key)
      and not row.is_dirty
      and not @rows.any(other => other.is_deleted() and row.delays(other))
      and not @answers.any((word, _) => @current(owner_of(word)) == row.key)
  )

  @rows.retain(row => not going.has(row))
  going.map(row => row.key)
}

pub fn Row.needs(self, other: Row) -> Bool {
  targets = @targets.values()
  words = @key + targets.flat_map(target => copy target)
  @key != other.key
    and (targets.has(other.key) or (is_owner(other.key) and words.has(other.key[1])))
}

pub fn Row.awaits_key(self) -> Bool { @state == :on_server and is_owner(@key) }

pub fn Row.is_deleted(self) -> Bool { @deleted_at is not none }
pub fn Row.is_refused(self) -> Bool { @state == :refused or @is_deletion_refused }

fn Row.delays(self, deleted: Row) -> Bool {
  @key != deleted.key and @state != :refused and @seen.has(deleted.key)
}

pub fn Model.is_ready(self, row: Row) -> Bool {
  if row.is_deleted() {
    return row.state == :on_server
      and is_final(row.key)
      and not row.is_refused()
      and not @rows.any(other => other.delays(row))
  }

  row.is_dirty
    and row.state != :refused
    and row.targets.all((_, words) => is_final(words))
    and (is_final(row.key) or (is_owner(row.key) and row.state == :local))
    and not @rows.any(other => other.state != :on_server and row.needs(other))
}

pub fn Model.stranded(self) -> List<Row> {
  var found = List<Row>()
  for _ in @rows {
    stuck = @rows.filter(row => row.is_refused() or found.has(row))
    causes = stuck.filter(row => row.state != :on_server and not row.is_deleted())
    found = @rows.filter(
      row => row.is_dirty
        and not row.is_refused()
        and if row.is_deleted() {
          stuck.any(other => other.delays(row))
        } else {
          causes.any(cause => row.needs(cause))
        }
    )
  }

  found
}
