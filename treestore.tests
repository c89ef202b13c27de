import sim
import tasks
import ./support/ways { Way, add_by, batch_of, with_changes }

test "a state is new only the first time, and keeps its handle" {
  var store = Store.new(4)
  first = store.add([1, 2, 3, 4])
  second = store.add([1, 2, 3, 5])
  expect first.is_new and second.is_new and first.handle != second.handle
  expect store.add([1, 2, 3, 4]) == Added { handle: first.handle, is_new: false }
  expect store.size() == 2 and store.handle_at(1) == second.handle
  expect store.expand(first.handle) == [1, 2, 3, 4]
}

test "a state whose halves have both been seen is still new" {
  var store = Store.new(4)
  _ = store.add([1, 2, 3, 4])
  _ = store.add([5, 6, 7, 8])
  state: List<u32> = each([1, 2, 7, 8], [3, 4, 1, 2], [1, 2, 1, 2])
  expect store.find(state) is none
  expect store.add(state).is_new
}

// Values this small are also the ids of parts, so many roots are the same pair as some part.
test "every state of a small world gets a handle of its own" {
  width = each(1..=7)
  count = 3.pow(width)
  states = List.filled_by(count, n => List.filled_by(width, at => u32(n / 3.pow(at) % 3)))
  var store = Store.new(width)
  for state in states {
    expect store.find(state) is none
    expect store.add(state).is_new
  }

  for index, state in states {
    handle = store.handle_at(index)
    expect store.add(state) == Added { handle, is_new: false }
    expect store.find(state) == handle and store.expand(handle) == state
  }
}

test "a state of any width expands to itself" {
  width = each(1..=70)
  state = List.filled_by(width, at => u32.max_value() - u32(at))
  var store = Store.new(width)
  handle = store.add(state).handle
  expect store.expand(handle) == state
}

test "states share the parts that they have in common" {
  var store = Store.new(8)
  _ = store.add([1, 2, 3, 4, 5, 6, 7, 8])
  before = store.pair_count()

  // This needs a new quarter, a new half and a root.
  _ = store.add([1, 2, 3, 4, 5, 6, 7, 9])
  expect store.pair_count() == before + 3

  // The same halves in the other order only need a root.
  _ = store.add([5, 6, 7, 8, 1, 2, 3, 4])
  expect store.pair_count() == before + 4
}

test "a full store refuses a new state, and still knows its old ones" {
  var store = Store.with_capacity(2, 1)
  handle = store.add([1, 2]).handle
  expect store.add([2, 1]) fails Full {}
  expect store.size() == 1 and store.find([2, 1]) is none
  expect store.add([1, 2]) == Added { handle, is_new: false }
}

expect "{Full {}}" == "the state store is full"

test "a path is the one that first reached a state, even once there's a shorter one" {
  var store = Store.new(3)
  start = store.add([0, 0, 0]).handle
  middle = store.add_successor(start, [0, 1, 0]).handle
  end = store.add_successor(middle, [0, 1, 1]).handle
  expect not store.add_successor(start, [0, 1, 1]).is_new
  expect not store.add([0, 1, 1]).is_new
  expect store.path(end) == [start, middle, end]
}

test "a move back to an initial state doesn't give it a parent" {
  var store = Store.new(1)
  _ = store.add([7])
  start = store.add([0]).handle
  next = store.add_successor(start, [1]).handle
  expect store.add_successor(each(start, next), [0]) == Added { handle: start, is_new: false }
  expect store.parent(start) is none and store.path(next) == [start, next]
}

test "a long path is rebuilt in full" {
  var store = Store.new(2), last = store.add([0, 0]).handle
  for n in 1..100_000 { last = store.add_successor(last, [0, u32(n)]).handle }
  expect store.path(last) == List.filled_by(100_000, index => store.handle_at(index))
}

fn set(position: Size, value: u32) -> Change { Change { position, value } }

test "changes can come in any order, and the last one of a position wins" {
  var store = Store.new(5)
  start = store.add([1, 2, 3, 4, 5]).handle
  next = store.add_changes(start, [set(4, 9), set(0, 7), set(4, 8), set(1, 6)])
  expect next.is_new and store.expand(next.handle) == [7, 6, 3, 4, 8]
  expect store.expand(start) == [1, 2, 3, 4, 5]
}

test "changes that leave a state as it was lead back to it, and store nothing" {
  var store = Store.new(5)
  start = store.add([1, 2, 3, 4, 5]).handle
  before = store.pair_count()
  changes: List<Change> = each([], [set(1, 2)], [set(1, 9), set(1, 2)])
  expect store.add_changes(start, changes) == Added { handle: start, is_new: false }
  expect store.pair_count() == before
}

test "one change to a state of 1,024 values stores one pair for each of its 10 levels" {
  var store = Store.new(1024)
  start = store.add(List.filled_by(1024, position => u32(position))).handle
  before = store.pair_count()
  _ = store.add_changes(start, [set(each(0, 511, 512, 1023), 5000)])
  expect store.pair_count() == before + 10
}

test "every set of changed positions stores just what adding the whole state would" {
  width = each(1..=11)
  first = List.filled_by(width, position => u32(position))
  var store = Store.new(width), whole = Store.new(width)
  start = store.add(first).handle
  for chosen in 0..1 << width {
    state = first.map(value => if (chosen >> value) & 1 == 1 { value + 100 } else { value })
    expect store.add_successor(start, state) == Added { ..whole.add(state), is_new: chosen > 0 }
    expect store.find(state) == store.handle_at(chosen)
    expect store.pair_count() == whole.pair_count()
  }
}

// Each of these is what a place holds before any state has been opened.
test "the first state to be opened can be all zeros or all ones" {
  state = List.filled(each(1..=9), each(0, u32.max_value()))
  var store = Store.new(state.size), expanded = List.filled(state.size, u32(5))
  handle = store.add(state).handle
  store.expand_into(handle, edit expanded)
  expect expanded == state
}

test "a successor that's refused partway leaves no trace on the next one" {
  var store = Store.with_capacity(4, 3)
  start = store.add([1, 2, 3, 4]).handle
  expect store.add_changes(start, [set(0, 5), set(3, 6)]) fails Full {}
  expect store.size() == 1 and store.find([5, 2, 3, 6]) is none

  next = store.add_changes(start, [set(2, 1), set(3, 2)])
  expect next.is_new and store.expand(next.handle) == [1, 2, 1, 2]
}

fn answers(added: [Added]) -> List<(Int, Bool)> {
  added.map(one => (Int(one.handle.index), one.is_new))
}

test "a state that's in a batch twice is new only the first time" {
  var store = Store.new(3)
  start = store.add([0, 0, 0]).handle
  var batch = batch_of([[set(2, 1), set(0, 1)], [], [set(1, 1)], [set(0, 1), set(2, 1)]])
  added = store.add_batch(start, batch)
  expect answers(added) == [(1, true), (0, false), (2, true), (1, false)]
  expect store.expand(added[2].handle) == [0, 1, 0] and store.parent(added[2].handle) == start

  batch.clear()
  expect store.add_batch(start, batch).is_empty()
}

test "a batch can be given unchanged to another parent" {
  var store = Store.new(3)
  (first, second) = (store.add([0, 0, 0]).handle, store.add([0, 0, 1]).handle)
  batch = batch_of([[set(2, 1)], [set(2, 0), set(0, 7)]])
  expect answers(store.add_batch(first, batch)) == [(1, false), (2, true)]
  expect answers(store.add_batch(second, batch)) == [(1, false), (2, false)]

  last = store.handle_at(2)
  expect store.size() == 3 and store.expand(last) == [7, 0, 0] and store.parent(last) == first
}

test "a batch that doesn't fit adds nothing, and repeats don't count against the room" {
  var store = Store.with_capacity(2, 2)
  start = store.add([0, 0]).handle
  expect store.add_batch(start, batch_of([[set(0, 1)], [set(0, 2)]])) fails Full {}
  expect store.size() == 1

  added = store.add_batch(start, batch_of([[set(0, 1)], [], [set(0, 1)]]))
  expect added.map(one => one.is_new) == [true, false, false]
}

test "a change outside the state panics instead of being ignored" {
  changes: List<Change> = each([set(3, 1)], [set(0, 1), set(3, 1)], [set(9, 1), set(0, 1)])
  is_batched = each(false, true)
  sim.allow_panics(1)
  expect tasks.isolated(() => {
    var store = Store.new(3)
    start = store.add([0, 0, 0]).handle
    if is_batched {
      store.add_batch(start, batch_of([changes]))[0]
    } else {
      store.add_changes(start, changes)
    }
  }) fails tasks.StopReport { .. }
}

test "a successor takes a shortcut once both of its halves are known" {
  var store = Store.new(6)
  start = store.add([1, 2, 3, 4, 5, 6]).handle

  // These values are too large for a move to be remembered. The first round widens the fields,
  // which forgets what was known.
  for _ in 0..2 {
    _ = store.add_changes(start, [set(0, 900)])
    _ = store.add_changes(start, [set(5, 900)])
  }

  root = store.shortcuts.root_after([set(5, 900), set(0, 900)])
  expect root is not none and root == store.parts.find([900, 2, 3, 4, 5, 900])
  expect store.shortcuts.root_of_successor([900, 2, 3, 4, 5, 900]) == root
  expect store.add_changes(start, [set(5, 900), set(0, 900)]).is_new
}

test "the answers are the same on each side of the widest state that takes shortcuts" {
  (width, pair_counts) = each((2048, [11, 22, 33, 34]), (2049, [12, 23, 35, 36]))
  var store = Store.new(width)
  _ = store.add(List.filled(width, u32(0)))
  expect store.pair_count() == pair_counts[0] and store.shortcuts.is_on == (width == 2048)

  for step, (parent, position) in [(0, width - 1), (0, 0), (1, 0)] {
    added = store.add_changes(store.handle_at(parent), [set(position, 200)])
    expect added.is_new and added.handle.index == step + 1
    expect store.pair_count() == pair_counts[step + 1]
  }

  again = store.add_changes(store.handle_at(2), [set(width - 1, 200)])
  expect not again.is_new and store.path(again.handle).map(step => step.index) == [0, 1, 3]
}

test "a store carries on without shortcuts once its values are too large to pack" {
  var store = Store.new(10), state = List.filled(10, u32(0)), expanded = copy state
  var last = store.add(state).handle
  for position in 0..5 {
    expect store.shortcuts.is_on == (position < 4)
    state[position] = u32.max_value()
    last = store.add_successor(last, state).handle
    store.expand_into(last, edit expanded)
    expect expanded == state and store.find(state) == last
  }
}

test "a store drops its shortcuts if its states don't share halves" {
  var store = Store.new(4), last = store.add([0, 0, 0, 0]).handle
  for n in 1..100_000 { last = store.add_changes(last, [set(0, u32(n))]).handle }
  expect not store.shortcuts.is_on
  expect store.size() == 100_000 and store.expand(last) == [99_999, 0, 0, 0]
}

test "a move that's been made from each of two halves is remembered for both together" {
  var store = Store.new(4)
  move = [set(3, 1), set(0, 1)]
  for state in [[2, 2, 3, 3], [4, 4, 5, 5]] {
    _ = store.add_changes(store.add(state.map(value => u32(value))).handle, move)
  }

  parent = store.add([2, 2, 5, 5]).handle
  var state = List.filled(4, u32(0))
  store.expand_into(parent, edit state)
  root = store.remembered_root(parent, Move.of(move))
  expect root is not none and root == store.parts.find([1, 2, 5, 1])
  expect store.expand(store.add_changes(parent, move).handle) == [1, 2, 5, 1]
}

// The tests below each bring a store to the point where a quick way is dropped, reset or outgrown,
// and then let each kind of call be the one that it happens in.

// Makes the moves from the state `from`, twice so that the second round meets whatever the first
// one left behind. The answers are compared with `find`, which uses neither of the quick ways.
fn Store.check_moves(edit self, way: Way, from: [u32], moves: [List<Change>]) {
  parent = @find(from) else panic("the parent has been added")
  states = moves.map(move => with_changes(from, move))
  var expanded = copy from
  for _ in 0..2 {
    are_new = List.filled_by(states.size, at => {
      @find(states[at]) is none and not states[..at].has(states[at])
    })

    added = add_by(edit self, way, parent, from, moves)
    expect added.map(one => one.is_new) == are_new
    for at, one in added {
      @expand_into(one.handle, edit expanded)
      expect @find(states[at]) == one.handle and @expand(one.handle) == states[at]
      expect expanded == states[at] and (not one.is_new or @parent(one.handle) == parent)
    }
  }
}

// It has the states [n, 1, n, 2], each of which has two halves of its own.
fn store_of_unrelated_states(count: u32) -> Store {
  var store = Store.new(4)
  for n in 0..count { _ = store.add([n, 1, n, 2]) }
  store
}

test "shortcuts can be dropped while a state is being opened" {
  unrelated = store_of_unrelated_states(50_000)
  expect unrelated.shortcuts.is_on

  var store = copy unrelated, state = List.filled(4, u32(0))
  store.expand_into(store.handle_at(7), edit state)
  expect state == [7, 1, 7, 2] and not store.shortcuts.is_on
  for way in Way.all {
    store = copy unrelated
    store.check_moves(way, [7, 1, 7, 2], [[set(0, 8)], [set(0, 8), set(2, 8)], []])
    expect not store.shortcuts.is_on
  }
}

test "shortcuts can be dropped between two successors of a state" {
  var almost = store_of_unrelated_states(34_940), state = List.filled(4, u32(0))
  almost.expand_into(almost.handle_at(34_939), edit state)
  expect almost.shortcuts.is_open(34_939)
  for way in Way.all {
    var store = copy almost
    store.check_moves(way, state, List.filled_by(40, n => [set(0, u32(40_000 + n))]))
    expect not store.shortcuts.is_on
  }
}

test "opening a state can widen the fields, or show that it's too large to pack" {
  way = each(Way.all)
  value: u32 = each(900, u32.max_value())
  var store = Store.new(8), state = List.filled(8, u32(0)), large = List.filled(8, value)
  first = store.add(state).handle
  store.check_moves(way, state, [[set(0, 1)], [set(7, 1)]])

  handle = store.add(large).handle
  if each(false, true) {
    store.expand_into(handle, edit state)
    expect state == large
  }

  store.check_moves(way, large, [[set(0, 1)], [set(7, 1)]])
  expect store.shortcuts.is_on == (value == 900)
  store.expand_into(first, edit state)
  expect state == List.filled(8, u32(0))
}

// The moves before and after the large one are too large to be remembered, so they rely on keys.
test "a field can widen, or run out of room, between two successors of a state" {
  way = each(Way.all)
  count = each(1, 4)
  var store = Store.new(8), state = List.filled(8, u32(0))
  _ = store.add(state)
  others: List<List<Change>> = [[set(1, 200)], [set(5, 200)]]
  store.check_moves(way, state, others)

  large = List.filled_by(count, position => set(position, u32.max_value()))
  store.check_moves(way, state, [others[0], large, others[0], others[1], others[0] + others[1]])
  expect store.shortcuts.is_on == (count == 1)
}

test "the grid of moves can grow, and then fill up, between two successors of a state" {
  way = each(Way.all)
  var store = Store.new(6), state = List.filled(6, u32(0))
  start = store.add(state).handle
  for first in 0..33 {
    store.check_moves(way, state, List.filled_by(128, n => [set(0, u32(first)), set(5, u32(n))]))
  }

  store.expand_into(start, edit state)
  expect store.remembered_root(start, Move.of([set(0, 1), set(5, 1)])) is not none
  expect store.remembered_root(start, Move.of([set(0, 32), set(5, 1)])) is none
}

// Past that, a half has no row in the grid of moves, and a root isn't a short pair.
test "the halves' numbers can outgrow 16 bits between two successors of a state" {
  almost = store_of_unrelated_states(32_766)
  moves: List<List<Change>> = List.filled_by(6, n => [set(1 + 2 * (n % 2), u32(10 + n))])
  for way in Way.all {
    var store = copy almost
    store.check_moves(way, [7, 1, 7, 2], moves)
    expect almost.parts.half_count() < 0xffff < 0x1_0000 < store.parts.half_count()
    store.check_moves(way, [7, 14, 7, 2], moves)
    store.check_moves(way, [7, 1, 7, 2], moves)
  }
}

// The table is rebuilt with tiles as its 8,193rd state arrives.
test "the table of states can change its hash between two successors of a state" {
  var almost = Store.new(2)
  for n in 0..u32(8190) { _ = almost.add([n % 300, n / 300]) }
  for way in Way.all {
    var store = copy almost
    store.check_moves(way, [0, 0], List.filled_by(12, n => [set(n % 2, u32(295 + n % 10))]))
    expect store.size() > 8193
    for n in 0..u32(8190) { expect store.find([n % 300, n / 300]) == store.handle_at(n) }
  }
}

test "a store that fills up between two successors still answers for the states that it has" {
  way = each(Way.all)
  var store = Store.with_capacity(4, 4)
  start = store.add([0, 0, 0, 0]).handle
  known: List<List<Change>> = [[set(0, 1)], [set(3, 1)]]
  store.check_moves(way, [0, 0, 0, 0], known)

  // These run out of halves, and then of states.
  refused: List<Change> = each([set(1, 7), set(2, 8)], [set(0, 1), set(3, 1)])
  moves = known + [[set(1, 7)], refused]
  expect add_by(edit store, way, start, [0, 0, 0, 0], moves) fails Full {}
  expect store.size() == if way is :add_batch | :add_successors { 3 } else { 4 }
  expect store.find(with_changes([0, 0, 0, 0], refused)) is none
  store.check_moves(way, [0, 0, 0, 0], known)
}

// A quick way mustn't answer a bad call without looking.
test "a bad successor still panics once the quick ways know its parent" {
  way = each(Way.all)
  position = each(6, 7, 510, 511, 1 << 40)
  sim.allow_panics(1)
  var store = Store.new(6), state = List.filled(6, u32(0))
  start = store.add(state).handle
  store.check_moves(way, state, [[set(0, 1)], [set(5, 1)], []])
  store.expand_into(start, edit state)
  expect store.shortcuts.is_open(0) or store.remembered_root(start, Move.of([])) is not none

  changes = [set(0, 1), set(position, 0)]
  misfit = List.filled(if position == 6 { 5 } else { 7 }, u32(0))
  expect tasks.isolated(() => {
    var warm = copy store
    match way {
      :add_changes => warm.add_changes(start, changes)
      :add_successor => warm.add_successor(start, misfit)
      :add_batch => warm.add_batch(start, batch_of([[set(5, 1)], copy changes[..]]))[0]
      :add_successors => warm.add_successors(start, [state, misfit])[0]
    }
  }) fails tasks.StopReport { .. }
}
