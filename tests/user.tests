// A simulated user, who makes, changes and deletes linked records at random, and remembers what the
// server should end up with. Three files of tests each put this user through other mishaps:
//
// - sync.tests has late keys, rejections, early loads and retirements, and no deletions.
// - sync_deletions.tests has deletions, amid lost, reordered and refused requests.
// - demo/samples.tests runs README.md's own loop, amid crashes and refused edits.

import provisional { Content, RecordKey, Records }
import random
import ./helpers { line_of, plain }

// How an item gets its key.
pub type Shape =
  | order       // The server names it.
  | note        // The user names it.
  | line        // Its key is built from an earlier item's, and it always refers to that item.
  | loose_line  // The same, but it needn't refer to that item.

// What the user has made. Items name each other by position, so that a test can say what the server
// should hold without asking the collection. They only name earlier ones, so there are no circles.
pub data Item {
  shape: Shape,
  parent: Int?,
  // The key that it was made under.
  original: RecordKey,
  // The key that the app uses for it, which only changes when a key in it is retired.
  handle: RecordKey,
  value: Text,
  targets: List<Int>,
  is_deleted: Bool = false,
}

// Each new item's shape is drawn from shapes.
pub data User { book: Records<Text>, shapes: List<Shape>, items: List<Item> = [] }

pub fn content_of(value: Str, targets: [RecordKey]) -> Content<Text> {
  var content = plain(value)
  for index, target in targets { content.references["to {index}"] = target }
  content
}

fn User.handles(self, positions: [Int]) -> List<RecordKey> {
  positions.map(position => copy @items[position].handle)
}

fn User.live_before(self, position: Int) -> List<Int> {
  List.filled_by(position, each => each).filter(each => not @items[each].is_deleted)
}

// Up to three live items that come before this position, and a line's parent.
fn User.some_targets(
  self,
  position: Int,
  shape: Shape,
  parent: Int?,
  edit rng: random.Rng,
) -> List<Int> {
  drawn = List.filled_by(rng.below(min(position, 3) + 1), _ => rng.below(position))
  var targets = drawn.filter(target => not @items[target].is_deleted)
  if shape == :line and parent is some(at) { targets.insert(0, at) }
  targets
}

pub fn User.insert(edit self, value: Str, edit rng: random.Rng) {
  position = @items.size
  var shape = @shapes[rng.below(@shapes.size)], parent: Int? = none
  if shape is :line | :loose_line {
    parent = rng.choice(@live_before(position))
    if parent is none { shape = :order }
  }

  targets = @some_targets(position, shape, parent, edit rng)
  content = content_of(value, @handles(targets))
  var handle = RecordKey.number("note", position)
  if parent is some(at) { handle = line_of(@items[at].handle, position) }
  if shape == :order { handle = @book.create("order", content) } else { @book.add(handle, content) }
  @items.push(Item { shape, parent, original: handle, handle, value, targets })
}

// Gives a live item a new value and new targets, and returns those that it no longer refers to.
pub fn User.change(edit self, position: Int, value: Str, edit rng: random.Rng) -> List<Int> {
  before = @items[position]
  if before.is_deleted { return [] }
  targets = @some_targets(position, before.shape, before.parent, edit rng)
  @book.update(before.handle, content_of(value, @handles(targets)))
  @items[position] = Item { ..before, value, targets }
  before.targets.filter(target => not targets.has(target))
}

// Deletes an item and all that refer to it, directly or through others.
pub fn User.delete(edit self, first: Int) {
  var going: List<Int> = [first]
  for position, item in @items {
    if item.targets.any(target => going.has(target)) { going.push(position) }
  }

  going.retain(position => not @items[position].is_deleted)
  @book.delete(@handles(going))
  for position in going { @items[position].is_deleted = true }
}

// What the server should end up with, if this gives its key for each of the user's.
pub fn User.kept(self, server_key: fn(RecordKey) -> RecordKey) -> Map<RecordKey, Content<Text>> {
  Map.of(
    @items.filter(item => not item.is_deleted),
    item => (
      server_key(item.handle),
      content_of(item.value, @handles(item.targets).map(server_key)),
    ),
  )
}
