// Syncs with a strict server while the user goes on editing, and while requests are lost and
// answers come late and out of order. This looks for harm, and knows nothing of the collection's
// rules.

import provisional { Content, Outgoing, Record, RecordKey, Records }
import random

data Answer { sent: Outgoing<Int>, assigned: RecordKey }

data Session {
  book: Records<Int>,
  // The keys that the app was first given, and the value that the user last set for each.
  handles: List<RecordKey> = [],
  values: List<Int> = [],
  server: Map<RecordKey, Content<Int>> = Map(),
  answers: List<Answer> = [],
}

fn keep_local(local: Record<Int>, _loaded: Record<Int>) -> Content<Int> { local.content }

// A record only refers to an earlier one, so there are no circles and everything can be sent.
fn Session.content(self, position: Int, value: Int, edit rng: random.Rng) -> Content<Int> {
  if position == 0 { return Content(value) }
  Content(value).with_reference("to", @handles[rng.below(position)])
}

fn Session.insert(edit self, value: Int, edit rng: random.Rng) {
  content = @content(@handles.size, value, edit rng)
  if @handles.is_empty() or rng.below(2) == 0 {
    @handles.push(@book.create("order", content))
  } else {
    key = @handles[rng.below(@handles.size)].child("line", [:number(value)])
    @book.add(key, content)
    @handles.push(key)
  }

  @values.push(value)
}

fn Session.change(edit self, value: Int, edit rng: random.Rng) {
  position = rng.below(@handles.size)
  @book.update(@handles[position], @content(position, value, edit rng))
  @values[position] = value
}

// The server takes a batch in any order, and checks each reference as a database would.
fn Session.send(edit self, edit rng: random.Rng) {
  var batch = @book.ready()
  rng.shuffle(edit batch)
  for sent in batch {
    if rng.below(4) == 0 { continue }
    record = sent.record
    assigned = if record.key.is_provisional() {
      RecordKey.number("order", @server.size)
    } else {
      record.key
    }

    expect assigned.is_permanent()
    expect record.content.references.all((_, target) => @server.has(target))
    @server[assigned] = record.content
    @answers.push(Answer { sent, assigned })
  }
}

fn Session.receive(edit self, edit rng: random.Rng) {
  answer = @answers.swap_remove(rng.below(@answers.size))
  @book.mark_sent(answer.sent)
  if answer.sent.record.key.is_provisional() {
    @book.confirm(answer.sent.record.key, answer.assigned)
  }
}

fn Session.sync(edit self, edit rng: random.Rng) {
  if @answers.is_empty() { @send(edit rng) } else { @receive(edit rng) }
}

test "the server ends up with each record once, as it was last edited" (seed: u32) {
  var rng = random.new(seed), session = Session { book: Records<Int>.new(keep_local) }
  session.insert(0, edit rng)
  for value in 1..80 {
    match rng.below(5) {
      0 => session.insert(value, edit rng)
      1 => session.change(value, edit rng)
      else => session.sync(edit rng)
    }
  }

  while not session.book.ready().is_empty() or not session.answers.is_empty() {
    session.sync(edit rng)
  }

  expect session.book.waiting().is_empty() and session.server.size == session.handles.size
  for position, handle in session.handles {
    record = session.book.get(handle) else panic("a key stopped finding its record")
    expect record.content.value == session.values[position]
    expect session.server.get(record.key) == record.content
  }
}
