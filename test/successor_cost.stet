// Checks that a successor that's given by its changes costs a small part of a walk through its
// whole tree, whichever state its parent is, and whatever the store did last.

import random
import treestore { Change, Handle, Store }
import ../support/ways { Way, add_by, with_changes }

type Parent = initial | newest | drawn
type LastCall = add | successor(Way) | expand_into

const width = 500_009

// One change revisits 19 of the tree's 500,008 pairs, so this leaves plenty of room for noise.
const least_saving = 50

// Each family is an initial state and those that were made from it. Families have little in common.
type Search { store: Store, families: List<List<Handle>> = [], rng: random.Rng }

fn Search.draw_member(edit self, family: Int) -> Handle {
  @rng.choice(@families[family]) else panic("a family has its initial state")
}

fn Search.draw_changes(edit self) -> List<Change> {
  List.filled_by(1 + @rng.below(3), _ => {
    Change { position: @rng.below(width), value: u32(@rng.below(1000)) }
  })
}

// Makes this kind of call, about any of the states so far.
fn Search.make(edit self, call: LastCall) {
  family = @rng.below(@families.size)
  from = @draw_member(family)
  changes = @draw_changes()
  var state = @store.expand(from)
  handle = match call {
    :add => @store.add(with_changes(state, changes)).handle
    :successor(way) => add_by(edit @store, way, from, state, [changes])[0].handle
    :expand_into => return @store.expand_into(from, edit state)
  }

  @families[family].push(handle)
}

fn Search.time_successor(edit self, way: Way, choice: Parent, last_call: LastCall) -> Duration {
  @make(last_call)
  family = @rng.below(@families.size)
  parent = match choice {
    :initial => @families[family][0]
    :newest => @families[family][@families[family].size - 1]
    :drawn => @draw_member(family)
  }

  // The ways that take changes don't need the parent's values.
  moves = [@draw_changes()]
  time(() => { _ = add_by(edit @store, way, parent, [], moves) })
}

fn time<E>(work: fn() fails E) -> Duration fails E {
  start = Clock.monotonic()
  work()
  Clock.monotonic() - start
}

// A median isn't moved by a table that grows, or by a pause of the machine.
fn median<E>(sample: fn() -> Duration fails E) -> Duration fails E {
  List.filled_by(9, _ => sample()).sorted()[4]
}

fn main() -> u8 {
  var search = Search { store: Store.new(width), rng: random.new(1) }, has_slow_case = false
  states = List.filled_by(6, _ => List.filled_by(width, _ => u32(search.rng.below(1000))))
  for state in states { search.families.push([search.store.add(state).handle]) }

  whole_walk = median(() => time(() => { _ = search.store.add(states[0]) }))
  last_calls = [LastCall.add] + Way.all.map(way => LastCall.successor(way)) + [LastCall.expand_into]
  for way in [Way.add_changes, :add_batch] {
    for parent in Parent.all {
      for last_call in last_calls {
        taken = median(() => search.time_successor(way, parent, last_call))
        if taken * least_saving <= whole_walk { continue }
        has_slow_case = true
        Console.print(
          "{way.name}, {parent.name} parent, after {last_call}: {taken} of {whole_walk}"
        )
      }
    }
  }

  if has_slow_case { 1 } else { 0 }
}
