// Syncs with a strict server while the user goes on editing. Requests are lost, answers come late
// and out of order, keys have to be asked for, creations are rejected, records are loaded before
// their keys are confirmed, and the app restarts. This looks for harm, and knows nothing of the
// collection's rules.

import json
import provisional { Content, Outgoing, Record, RecordKey, Records, Snapshot }
import random
import /demo/samples { awaits_key }
import ./helpers { keep_local, line_of, plain }
import ./user { User, content_of }

// A rejection has no key.
data Answer { sent: Outgoing<Text>, assigned: RecordKey? }

data Session {
  user: User,
  // The server rejects the creation of these items, until the user retries it.
  barred: Set<Int> = Set(),
  saved: Text = "",
  server: Map<RecordKey, Content<Text>> = Map(),
  // The server recognizes a repeated creation by its provisional key.
  assigned: Map<RecordKey, RecordKey> = Map(),
  answers: List<Answer> = [],
}

fn Session.server_key(self, position: Int) -> RecordKey? {
  item = @user.items[position]
  parent = item.parent else return try @assigned.get(item.original)
  line_of(try @server_key(parent), position)
}

// Whether the server has the item just as the user last left it.
fn Session.has_arrived(self, position: Int) -> Bool {
  item = @user.items[position]
  targets = item.targets.filter_map(target => @server_key(target))
  targets.size == item.targets.size
    and @server_key(position) is some(key)
    and @server.get(key) == content_of(item.value, targets)
}

// As the README advises, the app saves before it sends. It also saves what the user does.
fn Session.save(edit self) { @saved = json.encode(@user.book.snapshot()) }

fn Session.restart(edit self) {
  @user.book = Records<Text>.restore(json.decode<Snapshot<Text>>(@saved), keep_local)
  @answers.clear()
}

fn Session.insert(edit self, value: Str, edit rng: random.Rng) {
  if rng.below(6) == 0 { @barred.add(@user.items.size) }
  @user.insert(value, edit rng)
  @save()
}

fn Session.change(edit self, value: Str, edit rng: random.Rng) {
  _ = @user.change(rng.below(@user.items.size), value, edit rng)
  @save()
}

fn Session.retire(edit self, position: Int) {
  handle = @user.items[position].handle
  if not handle.is_provisional() or @user.book.resolve(handle) == handle { return }
  for edit item in @user.items { item.handle = @user.book.resolve(item.handle) }
  @user.book.retire(handle)
  @save()
}

fn Session.retry(edit self, record: Record<Text>) {
  @barred.swap_remove(@position_of(record))
  @user.book.retry(record.key)
  @save()
}

// No two edits have the same value.
fn Session.position_of(self, record: Record<Text>) -> Int {
  @user.items.find_where(item => item.value == record.content.value) else panic("an edit was lost")
}

// The answer that names an order may still be on its way, so the collection can come to hold the
// order twice. Another device may also have added the very line that's waiting here.
fn Session.load(edit self, position: Int) {
  key = @server_key(position) else return
  if @barred.has(position) { return }
  @user.book.load(key, @server.get_or_insert(key, plain("theirs")))
}

// The server takes a batch in any order, and checks each reference as a database would.
fn Session.send(edit self, edit rng: random.Rng) {
  @save()
  var batch = @user.book.ready()
  rng.shuffle(edit batch)
  for sent in batch {
    if rng.below(4) == 0 { continue }
    record = sent.record
    expect record.content.references.all((_, target) => @server.has(target))
    if @barred.has(@position_of(record)) {
      @answers.push(Answer { sent, assigned: none })
      continue
    }

    assigned = if record.key.is_provisional() {
      copy @assigned.get_or_insert(record.key, RecordKey.number("order", @server.size))
    } else {
      record.key
    }

    expect assigned.is_permanent()
    @server[assigned] = record.content
    @answers.push(Answer { sent, assigned })
  }
}

fn Session.receive(edit self, edit rng: random.Rng) {
  answer = @answers.swap_remove(rng.below(@answers.size))
  key = answer.sent.record.key
  assigned = answer.assigned else return @user.book.reject(key)
  @user.book.mark_sent(answer.sent)

  // Some answers leave out the key, and the app has to ask for it.
  if key.is_provisional() and rng.below(3) > 0 { @user.book.confirm(key, assigned) }
}

// As the README advises, the app finds these on the lists, and remembers nothing itself.
fn Session.awaited_keys(self) -> List<RecordKey> {
  listed = @user.book.waiting() + @user.book.stranded()
  listed.filter(awaits_key).map(record => record.key)
}

fn Session.sync(edit self, edit rng: random.Rng) {
  if rng.below(4) == 0 and rng.choice(@awaited_keys()) is some(key) {
    @user.book.confirm(key, @assigned[key])
  }

  if @answers.is_empty() { @send(edit rng) } else { @receive(edit rng) }
}

fn Session.sync_all(edit self, edit rng: random.Rng) {
  while not @user.book.ready().is_empty()
      or not @answers.is_empty()
      or not @awaited_keys().is_empty() {
    @sync(edit rng)
  }
}

fn busy_session(edit rng: random.Rng) -> Session {
  var session = Session {
    user: User { book: Records<Text>.new(keep_local), shapes: [:order, :loose_line] },
  }

  session.insert("v0", edit rng)
  for step in 1..120 {
    match rng.below(16) {
      0 | 1 => session.insert("v{step}", edit rng)
      2 | 3 => session.change("v{step}", edit rng)
      4 | 5 => for position in 0..session.user.items.size {
        if rng.below(2) == 0 { session.load(position) }
      }
      6 => session.retire(rng.below(session.user.items.size))
      7 => if session.user.book.rejected().first() is some(record) { session.retry(record) }
      8 => session.restart()
      else => session.sync(edit rng)
    }
  }

  session
}

test "the server ends up with each record once, as it was last edited" (seed: u32) {
  set_time_limit(120s)
  var rng = random.new(seed), session = busy_session(edit rng)
  loop {
    session.sync_all(edit rng)
    record = session.user.book.rejected().first() else break
    session.retry(record)
  }

  expect session.user.book.all().all(record => not record.has_changes)
  expect session.user.book.waiting().is_empty() and session.server.size == session.user.items.size
  expect session.user.book.all().size == session.user.items.size
  for position, item in session.user.items {
    record = session.user.book.get(item.handle) else panic("a key stopped finding its record")
    expect session.has_arrived(position) and session.server_key(position) == record.key
    expect session.server.get(record.key) == record.content
  }
}

test "what never reaches the server is just what's shown as rejected or stranded" (seed: u32) {
  set_time_limit(120s)
  var rng = random.new(seed), session = busy_session(edit rng)
  shown_early = session.user.book.stranded().map(record => session.position_of(record))

  // If the server has a stranded record already, learning so can free those that refer to it.
  may_be_freed = session.user.book.stranded().any(
    record => record.creation == :unsent
      and session.server_key(session.position_of(record)) is some(key)
      and session.server.has(key)
  )

  session.sync_all(edit rng)
  stuck = session.user.book.rejected() + session.user.book.stranded()
  shown = stuck.map(record => session.position_of(record))
  expect session.user.book.waiting().is_empty()
  expect may_be_freed or shown_early.all(position => shown.has(position))
  for position in 0..session.user.items.size {
    expect shown.has(position) == not session.has_arrived(position)
  }

  // The user can always give those up.
  expect session.user.book.remove(stuck.map(record => record.key)) succeeds
}
