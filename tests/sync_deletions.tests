// Syncs with a server that checks its references as a database would, while the user goes on
// creating, editing and deleting. Requests and answers are lost or reordered, the server refuses
// some, and the app restarts. This looks for harm, and knows only what the README advises.

import provisional { Content, Outgoing, Record, RecordKey, Records }
import random
import /demo/samples { awaits_key }
import ./helpers { keep_local }
import ./user { User }

data Session {
  user: User,
  server: Map<RecordKey, Content<Text>> = Map(),
  // The server recognizes a repeated creation by its provisional key.
  assigned: Map<RecordKey, RecordKey> = Map(),
  ever_stored: Set<RecordKey> = Set(),
  requests: List<Outgoing<Text>> = [],
  // Each request, and whether the server accepted it.
  answers: List<(Outgoing<Text>, Bool)> = [],
}

fn Session.server_key(self, key: RecordKey) -> RecordKey { @assigned.get(key) else key }

// The user often goes on to delete what the server's copy still refers to.
fn Session.change(edit self, position: Int, value: Str, edit rng: random.Rng) {
  dropped = @user.change(position, value, edit rng)
  if rng.choice(dropped) is some(target) and rng.below(2) == 0 { @delete(target) }
}

// A copy that was loaded before its key was confirmed can get a deletion refused.
fn Session.delete(edit self, position: Int) {
  @user.delete(position) catch :still_needed(key) {
    expect @assigned.any(
      (given, permanent) => permanent == key and @user.book.resolve(given) == given
    )
  }
}

fn Session.load(edit self, position: Int) {
  key = @server_key(@user.items[position].handle)
  if @server.get(key) is some(stored) { @user.book.load(key, stored) }
}

fn Session.restart(edit self) {
  @user.book = Records<Text>.restore(@user.book.snapshot(), keep_local)
  @requests.clear()
  @answers.clear()
}

// Returns whether the server accepted the request.
fn Session.serve(edit self, record: Record<Text>, edit rng: random.Rng) -> Bool {
  may_refuse = record.is_deleted() or not @ever_stored.has(@server_key(record.key))
  if may_refuse and rng.below(5) == 0 { return false }
  if record.is_deleted() {
    expect @ever_stored.has(record.key)
    @server.swap_remove(record.key)
  } else {
    if record.key.is_provisional() and not @assigned.has(record.key) {
      @assigned[record.key] = RecordKey.number("order", @assigned.size)
    }

    key = @server_key(record.key)
    @server[key] = record.content
    @ever_stored.add(key)
  }

  expect @server.all((_, stored) => stored.references.all((_, target) => @server.has(target)))
  true
}

// Asks about each record that awaits its key, and each deleted one that the server may lack.
fn Session.ask(edit self) {
  for record in @user.book.waiting() + @user.book.stranded() {
    is_in_doubt = record.is_deleted() and record.creation == :unsent
    if not is_in_doubt and not awaits_key(record) { continue }
    key = @server_key(record.key)
    if not @server.has(key) {
      @user.book.reject(record.key)
    } else if record.key.is_provisional() {
      @user.book.confirm(record.key, key)
    } else {
      @user.book.load(key, @server[key])
    }
  }
}

// The app finishes one batch before it asks for the next.
fn Session.sync(edit self, edit rng: random.Rng) {
  if not @answers.is_empty() and (@requests.is_empty() or rng.below(2) == 0) {
    (sent, was_accepted) = @answers.swap_remove(rng.below(@answers.size))
    if was_accepted { @user.book.mark_sent(sent) } else { @user.book.reject(sent.record.key) }
  } else if not @requests.is_empty() {
    sent = @requests.swap_remove(rng.below(@requests.size))
    was_accepted = @serve(sent.record, edit rng)
    if rng.below(5) > 0 { @answers.push((sent, was_accepted)) }
  } else {
    if rng.below(2) == 0 { @ask() }
    @requests = @user.book.ready()
  }
}

fn Session.retry(edit self) {
  for record in @user.book.rejected() { @user.book.retry(record.key) }
}

test "the server never has a dangling reference, and ends up with what wasn't deleted" (seed: u32) {
  set_time_limit(120s)
  var rng = random.new(seed)
  var session = Session {
    user: User { book: Records<Text>.new(keep_local), shapes: [:order, :note] },
  }

  session.user.insert("v0", edit rng)
  for step in 1..160 {
    position = rng.below(session.user.items.size)
    match rng.below(24) {
      0 | 1 => session.user.insert("v{step}", edit rng)
      2..=4 => session.change(position, "v{step}", edit rng)
      5 => session.delete(position)
      6 | 7 => session.load(position)
      8 => session.retry()
      9 => session.restart()
      else => session.sync(edit rng)
    }
  }

  while session.user.book.all().any(record => record.has_changes or not record.key.is_permanent()) {
    session.retry()
    session.sync(edit rng)
  }

  kept = session.user.kept(key => session.server_key(key))
  expect session.server == kept and session.user.book.all().size == kept.size
  expect kept.size == session.user.items.count(item => not item.is_deleted)
}
