// Compares a store with a plain list of whole states, using only the package's public names.
import random
import treestore { Added, Change, Store }
import ../support/saving { follow_on, full, restore }
import ../support/ways { Way, add_by, with_changes }

data Visit { state: List<u32>, path: List<Int>, label: u32? = none }
type Model { visits: List<Visit> = [] }

// Returns the state's index, and whether it's new.
fn Model.add(edit self, state: [u32], path_to_parent: [Int]) -> (Int, Bool) {
  if @visits.find_where(visit => visit.state == state) is some(index) { return (index, false) }
  @visits.push(Visit { state, path: path_to_parent + [@visits.size] })
  (@visits.size - 1, true)
}

// Returns whether the label was taken.
fn Model.add_label(edit self, index: Int, label: u32) -> Bool {
  if @visits[index].label is not none { return false }
  @visits[index].label = label
  true
}

// With so few values, states often repeat, and the small ones are also the ids of parts.
const values: List<u32> = [0, 1, 2, 0xffff_ffff]

// A store packs small values, and has to notice when they stop being small.
type Values = small | rarely_large | often_large

fn random_value(edit rng: random.Rng, kind: Values) -> u32 {
  match kind {
    :small => values[rng.below(3)]
    :rarely_large => values[if rng.chance(0.02) { 3 } else { rng.below(2) }]
    :often_large => values[rng.below(4)]
  }
}

fn random_changes(edit rng: random.Rng, width: Int, kind: Values) -> List<Change> {
  count = if rng.chance(0.1) { rng.below(2 * width) } else { rng.below(4) }
  List.filled_by(count, _ => Change {
    position: rng.below(width),
    value: random_value(edit rng, kind),
  })
}

// Each way is as likely as none, which stands for adding initial states.
fn random_way(edit rng: random.Rng) -> Way? { Way.all.get(rng.below(Way.all.size + 1)) }

// Adds what the moves make of `from`, as its successors, or with no way as initial states.
fn add_states(
  edit store: Store,
  way: Way?,
  parent: Int,
  from: [u32],
  moves: [List<Change>],
) -> List<Added> {
  chosen = way else return moves.map(move => store.add(with_changes(from, move)))
  add_by(edit store, chosen, store.handle_at(parent), from, moves)
}

type SmallWidth = Int where 1 <= it <= 70

test "a store agrees with a plain list, however its states are added" (
  width: SmallWidth,
  kind: Values,
  seed: u64,
) {
  var rng = random.new(seed), store = Store.new(width), model = Model {}
  var state = List.filled(width, u32(0))
  _ = store.add(state)
  _ = model.add(state, [])
  for _ in 0..40 {
    way = random_way(edit rng)
    parent = rng.below(model.visits.size)
    from = copy model.visits[parent]
    moves = List.filled_by(rng.below(5), _ => random_changes(edit rng, width, kind))
    path: [Int] = if way is none { [] } else { from.path }
    expected = moves.map(move => model.add(with_changes(from.state, move), path))
    added = add_states(edit store, way, parent, from.state, moves)
    expect added.map(one => (Int(one.handle.index), one.is_new)) == expected

    (labelled, label) = (rng.below(model.visits.size), random_value(edit rng, :often_large))
    expect store.add_label(store.handle_at(labelled), label) == model.add_label(labelled, label)

    other = rng.below(model.visits.size)
    store.expand_into(store.handle_at(other), edit state)
    expect state == model.visits[other].state

    nearby = with_changes(state, random_changes(edit rng, width, kind))
    expect store.find(nearby).map(handle => Int(handle.index))
      == model.visits.find_where(visit => visit.state == nearby)
  }

  expect store.size() == model.visits.size
  var parts = Set<Part>()
  for index, visit in model.visits {
    handle = store.handle_at(index)
    expect store.expand(handle) == visit.state and store.find(visit.state) == handle
    expect store.path(handle).map(step => Int(step.index)) == visit.path
    expect store.label(handle) == visit.label
    collect_parts(visit.state, 0, edit parts)
  }

  // It can be fewer, since parts of different sizes can be the same pair of numbers.
  expect store.pair_count() <= parts.size
}

type WideWidth = Int where 1 <= it <= 600

// A controller makes the same few moves from state after state, which a store remembers. Some of
// these have too many changes for that, or values or positions that are too high.
test "a store agrees with a plain list on a search of a generated controller" (
  width: WideWidth,
  is_narrow: Bool,
  seed: u64,
) {
  var rng = random.new(seed), model = Model {}
  var state = List.filled_by(if is_narrow { width % 12 + 1 } else { width }, _ => u32(rng.below(3)))
  var store = Store.new(state.size)
  positions = List.filled_by(6, _ => rng.below(state.size))
  move_values: List<u32> = [0, 1, 2, 1, 0, 127, 128]
  moves = List.filled_by(6, _ => List.filled_by(rng.below(6), _ => {
    Change { position: positions[rng.below(6)], value: move_values[rng.below(7)] }
  }))

  _ = store.add(state)
  _ = model.add(state, [])
  for parent in 0..40 {
    from = copy model.visits.get(parent) else break
    if rng.chance(0.8) {
      store.expand_into(store.handle_at(parent), edit state)
      expect state == from.state
    }

    expected = moves.map(move => model.add(with_changes(from.state, move), from.path))
    way = Way.all[rng.below(Way.all.size)]
    added = add_by(edit store, way, store.handle_at(parent), from.state, moves)
    expect added.map(one => (Int(one.handle.index), one.is_new)) == expected
  }

  for index, visit in model.visits { expect store.expand(store.handle_at(index)) == visit.state }
}

// The store as it was when the checkpoint that ends at `end` was written.
data Saved { end: Size, note: List<u8>, store: Store }

fn expect_same(store: Store, other: Store) {
  expect store.size() == other.size() and store.pair_count() == other.pair_count()
  for index in 0..store.size() {
    handle = store.handle_at(index)
    expect store.expand(handle) == other.expand(handle)
    expect store.parent(handle) == other.parent(handle)
    expect store.label(handle) == other.label(handle)
  }
}

// `unbroken` never writes a checkpoint and is never restored. At a crash, it goes back to a copy.
test "a search that crashes and is restored agrees with one that never stopped" (
  width: SmallWidth,
  kind: Values,
  seed: u64,
) {
  var rng = random.new(seed), store = Store.new(width), unbroken = Store.new(width)
  var file = List<u8>(), checkpoints = List<Saved>(), state = List.filled(width, u32(0))
  _ = store.add(state)
  _ = unbroken.add(state)
  for _ in 0..40 {
    way = random_way(edit rng)
    parent = rng.below(store.size())
    store.expand_into(store.handle_at(parent), edit state)
    moves = List.filled_by(rng.below(5), _ => random_changes(edit rng, width, kind))
    expect add_states(edit store, way, parent, state, moves)
      == add_states(edit unbroken, way, parent, state, moves)

    for _ in 0..rng.below(3) {
      handle = store.handle_at(rng.below(store.size()))
      label = random_value(edit rng, :often_large)
      expect store.add_label(handle, label) == unbroken.add_label(handle, label)
    }

    note = List.filled_by(rng.below(4), _ => u8(rng.below(256)))
    if checkpoints.is_empty() or rng.chance(0.05) {
      checkpoints.clear()
      file = full(edit store, note)
      expect file.size <= store.bytes_used() + note.size + 1024
      checkpoints.push(Saved { end: file.size, note, store: unbroken })
    } else if rng.chance(0.5) {
      file += follow_on(edit store, note)
      checkpoints.push(Saved { end: file.size, note, store: unbroken })
    }

    if rng.chance(0.2) {
      file.truncate(max(checkpoints[0].end, file.size - rng.below(2) * rng.below(200)))
      checkpoints.retain(checkpoint => checkpoint.end <= file.size)
      restored = restore(width, file, piece_size: 1 + rng.below(300))

      last = checkpoints[checkpoints.size - 1]
      expect restored.good_bytes == last.end and restored.note == last.note
      file.truncate(restored.good_bytes)
      (store, unbroken) = (restored.store, last.store)
      expect_same(store, unbroken)
    }
  }

  expect_same(store, unbroken)
}

data Part { depth: Int, values: List<u32> }

// Collects a state, its halves, their halves and so on, apart from single values.
fn collect_parts(part: [u32], depth: Int, edit found: Set<Part>) {
  if depth > 0 and part.size < 2 { return }
  found.add(Part { depth, values: part })
  middle = part.size.ceil_div(2)
  collect_parts(part[..middle], depth + 1, edit found)
  collect_parts(part[middle..], depth + 1, edit found)
}
