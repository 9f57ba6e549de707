// A collection whose new records get provisional keys, and later permanent ones. Every reference
// and compound key that mentions a provisional key follows it.
//
// A call that's refused changes nothing.

pub module

import ./keys
import ./record as records
import ./shelf { Shelf }

pub type RecordKey = keys.RecordKey
pub type Part = keys.Part
pub type Placeholder = keys.Placeholder
pub type Content<T> = records.Content<T>
pub type Creation = records.Creation
pub type Record<T> = records.Record<T>

pub type Refusal =
  | not_found(RecordKey)
  | already_exists(RecordKey)
  | no_parts(RecordKey)
  | unknown_provisional(RecordKey)
  | not_permanent(RecordKey)

pub Refusal is Shown {
  fn text(self) -> Text {
    match self {
      :not_found(key) => "there's no record {key}"
      :already_exists(key) => "there's already a record {key}"
      :no_parts(key) => "a key of kind {key.kind} has no parts"
      :unknown_provisional(key) => "{key} was retired, removed or never issued"
      :not_permanent(key) => "{key} isn't a permanent key"
    }
  }
}

pub type Records<T: Owned + Copy> {
  shelf: Shelf<T>,
  last_serial: Int = 0,
  last_revision: Int = 0,
  merge: fn(Record<T>, Record<T>) -> Content<T>,
}

// When two records turn out to be the same one, merge(local, loaded) gives the content to keep.
pub fn Records.new(take merge: fn(Record<T>, Record<T>) -> Content<T>) -> Records<T> {
  Records { shelf: Shelf.new(), merge }
}

pub fn Records.get(self, key: RecordKey) -> read Record<T>? { @shelf.records.get(key) }

// Every record, with the most recently changed last. The other lists have the same order.
pub fn Records.all(self) -> List<Record<T>> { @select(_ => true) }

// Adds a record whose key the server will assign, and returns its provisional key.
pub fn Records.create(edit self, kind: Str, take content: Content<T>) -> RecordKey fails Refusal {
  admitted = @admit_content(content)
  @last_serial += 1
  key = Placeholder { kind, serial: @last_serial }.key()
  @store(key, admitted, :unsent, has_changes: true)
  key
}

// Adds a new record whose key the app chooses, such as one that's built from a provisional key.
pub fn Records.add(edit self, key: RecordKey, take content: Content<T>) fails Refusal {
  current = @admit(key)
  if @shelf.records.has(current) { fail :already_exists(current) }
  @store(current, @admit_content(content), :unsent, has_changes: true)
}

// Replaces a record's content, which then has to be sent.
pub fn Records.update(edit self, key: RecordKey, take content: Content<T>) fails Refusal {
  record = @find(key)
  @store(record.key, @admit_content(content), record.creation, has_changes: true)
}

// Stores a record that came from the server. It's merged with a local one that has unsent changes,
// and replaces one that has none.
pub fn Records.load(edit self, key: RecordKey, take content: Content<T>) fails Refusal {
  loaded = Record {
    key: @admit(key),
    content: @admit_content(content),
    creation: :accepted,
    has_changes: false,
    revision: @last_revision + 1,
  }

  if loaded.mentions().first_where(each => not each.is_permanent()) is some(mention) {
    fail :not_permanent(mention)
  }

  if @shelf.records.get(loaded.key) is some(local) and local.has_changes {
    @store(loaded.key, @admit_content(@merge(local, loaded)), :accepted, has_changes: true)
  } else {
    @store(loaded.key, loaded.content, :accepted, has_changes: false)
  }
}

fn Records.find(self, key: RecordKey) -> read Record<T> fails Refusal {
  @get(key) else fail :not_found(key)
}

fn Records.select(self, is_wanted: fn(Record<T>) -> Bool) -> List<Record<T>> {
  var found = List<Record<T>>()
  for _, record in @shelf.records {
    if is_wanted(record) { found.push(record) }
  }

  found.sort_by_int(record => record.revision)
  found
}

// Returns a key as it's to be stored. A provisional key that has no record is refused, since
// nothing could ever confirm it.
fn Records.admit(self, key: RecordKey) -> RecordKey fails Refusal {
  if key.parts.is_empty() { fail :no_parts(key) }
  for provisional in key.provisional_keys() {
    if not @shelf.records.has(provisional) { fail :unknown_provisional(provisional) }
  }

  key
}

fn Records.admit_content(self, take content: Content<T>) -> Content<T> fails Refusal {
  var references = Map<Text, RecordKey>()
  for name, target in content.references { references[name] = @admit(target) }
  Content { value: take content.value, references }
}

fn Records.store(
  edit self,
  take key: RecordKey,
  take content: Content<T>,
  creation: Creation,
  has_changes: Bool,
) {
  @last_revision += 1
  @shelf.put(Record { key, content, creation, has_changes, revision: @last_revision })
}
