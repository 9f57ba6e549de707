// A slow, plain version of the collection, which shares no code with it. A key is a list of words,
// such as ["line", "order?1", "2"], and every question is answered by reading all the rows.

pub type Words = List<Text>
pub type Targets = Map<Text, Words>
pub type State = local | on_server | refused

pub data Row { key: Words, value: Text, targets: Targets, state: State, is_dirty: Bool, stamp: Int }

// The rows are in the order in which they were last changed.
pub data Model {
  rows: List<Row> = [],
  answers: Map<Text, Words> = Map(),
  issued: Int = 0,
  clock: Int = 0,
  // A reference that each merge adds, though neither half had it.
  added_by_merge: Words?,
}

// A call may have changed the model before it fails, so the caller goes back to a copy.
pub data Refused {}

fn is_temporary(word: Str) -> Bool { word.contains("?") }
fn is_final(key: Words) -> Bool { not key.any(word => is_temporary(word)) }
fn owner_of(word: Str) -> Words { [word.cut('?').0, word] }

fn is_owner(key: Words) -> Bool {
  key.size == 2 and is_temporary(key[1]) and owner_of(key[1]) == key
}

fn insist(condition: Bool) {
  if not condition { fail Refused {} }
}

fn Model.merged(self, local: Targets, loaded: Targets) -> Targets {
  var all = copy loaded
  for name, words in local { all[name] = words }
  if @added_by_merge is some(words) { all["added"] = words }
  all
}

pub fn Model.current(self, key: Words) -> Words {
  key.flat_map(word => if @answers.get(word) is some(answer) { copy answer[1..] } else { [word] })
}

pub fn Model.row(self, key: Words) -> Row? {
  try @rows.first_where(row => row.key == @current(key))
}

fn Model.at(self, key: Words) -> Int {
  @rows.find_where(row => row.key == @current(key)) else fail Refused {}
}

fn Model.checked(self, key: Words) -> Words {
  insist(@current(key).all(word => not is_temporary(word) or @row(owner_of(word)) is not none))
  @current(key)
}

fn Model.write(edit self, key: Words, value: Str, targets: Targets, state: State, is_dirty: Bool) {
  checked = Map.of_pairs(targets.map((name, words) => (copy name, @checked(words))))
  @clock += 1
  @rows.retain(row => row.key != key)
  @rows.push(Row { key, value, targets: checked, state, is_dirty, stamp: @clock })
}

pub fn Model.create(edit self, kind: Str, value: Str, targets: Targets) {
  @write([kind, "{kind}?{@issued + 1}"], value, targets, :local, true)
  @issued += 1
}

pub fn Model.add(edit self, key: Words, value: Str, targets: Targets) {
  insist(@row(key) is none)
  @write(@checked(key), value, targets, :local, true)
}

pub fn Model.update(edit self, key: Words, value: Str, targets: Targets) {
  @write(@current(key), value, targets, @rows[@at(key)].state, true)
}

pub fn Model.load(edit self, key: Words, value: Str, targets: Targets) {
  insist(is_final(@current(key)) and targets.all((_, words) => is_final(@current(words))))
  if @row(key) is some(row) and row.is_dirty {
    @write(row.key, "{row.value}+{value}", @merged(row.targets, targets), :on_server, true)
  } else {
    @write(@current(key), value, targets, :on_server, false)
  }
}

pub fn Model.confirm(edit self, key: Words, permanent: Words) {
  answer = @current(permanent)
  insist(is_owner(key) and is_final(answer) and answer[0] == key[0])
  if @answers.get(key[1]) is some(earlier) { return insist(earlier == answer) }
  insist(@rows[@at(key)].state != :refused)
  before = copy self
  @rows[@at(key)].state = :on_server
  @answers[key[1]] = answer

  if before.row(answer) is none {
    lacked = before.rows.filter(row => row.state != :on_server).map(row => @current(row.key))
    insist(lacked.all(shared => lacked.count(each => each == shared) == 1))
  }

  for index in 0..@rows.size {
    for name, words in copy @rows[index].targets { @rows[index].targets[name] = @current(words) }
  }

  for row in @rows.filter(each => each.key.has(key[1])) {
    moved = @current(row.key)
    if @row(moved) is some(other) {
      states = [row.state, other.state]
      state: State = if states.has(:on_server) {
        :on_server
      } else if states.has(:refused) {
        :refused
      } else {
        :local
      }

      @rows.retain(each => each.key != row.key)
      targets = @merged(row.targets, other.targets)
      is_dirty = row.is_dirty
        or other.is_dirty
        or targets.any((_, words) => not is_final(before.current(words)))
      @write(moved, "{row.value}+{other.value}", targets, state, is_dirty)
    } else {
      for edit each in @rows {
        if each.key == row.key { each.key = moved }
      }
    }
  }
}

pub fn Model.retire(edit self, key: Words) {
  insist(is_owner(key) and not @rows.any(row => row.key == key))
  @answers.swap_remove(key[1])
}

pub fn Model.mark_sent(edit self, sent: Row) {
  edit row = @rows[@at(sent.key)]
  insist(row.state != :refused)
  row.state = :on_server
  if row.stamp == sent.stamp { row.is_dirty = false }
}

pub fn Model.reject(edit self, key: Words) {
  edit row = @rows[@at(key)]
  insist(row.state != :on_server or is_owner(row.key))
  row.state = :refused
  row.is_dirty = true
}

pub fn Model.retry(edit self, key: Words) {
  edit row = @rows[@at(key)]
  if row.state == :refused { row.state = :local }
}

pub fn Model.remove(edit self, keys: [Words]) {
  going = keys.map(key => copy @rows[@at(key)])
  staying = @rows.filter(row => not going.has(row))
  for gone in going {
    if gone.state != :on_server or is_owner(gone.key) {
      insist(not staying.any(row => row.is_dirty and row.needs(gone)))
    }
  }

  @rows = staying
}

pub fn Row.needs(self, other: Row) -> Bool {
  targets = @targets.values()
  words = @key + targets.flat_map(target => copy target)
  @key != other.key
    and (targets.has(other.key) or (is_owner(other.key) and words.has(other.key[1])))
}

pub fn Row.awaits_key(self) -> Bool { @state == :on_server and is_owner(@key) }

pub fn Model.is_ready(self, row: Row) -> Bool {
  row.is_dirty
    and row.state != :refused
    and row.targets.all((_, words) => is_final(words))
    and (is_final(row.key) or (is_owner(row.key) and row.state == :local))
    and not @rows.any(other => other.state != :on_server and row.needs(other))
}

pub fn Model.stranded(self) -> List<Row> {
  var found = List<Row>()
  for _ in @rows {
    causes = @rows.filter(row => row.state == :refused or (row.state == :local and found.has(row)))
    found = @rows.filter(
      row => row.is_dirty and row.state != :refused and causes.any(cause => row.needs(cause))
    )
  }

  found
}
