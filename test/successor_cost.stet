// Checks that a successor that's given by its changes costs a small part of a walk through its
// whole tree, whichever state its parent is, and whatever the store did last.

import random
import treestore { Batch, Change, Handle, Store }

type Way = add_changes | add_batch
type Parent = initial | newest | drawn
type LastCall = add | add_successor | add_successors | add_changes | add_batch | expand_into

const width = 500_009

// One change revisits 19 of the tree's 500,008 pairs, so this leaves plenty of room for noise.
const least_saving = 50

// Each family is an initial state and those that were made from it. Families have little in common.
type Search { store: Store, families: List<List<Handle>> = [], rng: random.Rng }

fn Search.draw_member(edit self, family: Int) -> Handle {
  @rng.choice(@families[family]) else panic("a family has its initial state")
}

fn Search.draw_changes(edit self) -> List<Change> {
  List.filled_by(1 + @rng.below(3), _ => {
    Change { position: @rng.below(width), value: u32(@rng.below(1000)) }
  })
}

fn Search.add_changes(edit self, way: Way, parent: Handle, changes: [Change]) -> Handle {
  match way {
    :add_changes => @store.add_changes(parent, changes).handle
    :add_batch => {
      var batch = Batch.new()
      batch.push(changes)
      @store.add_batch(parent, batch)[0].handle
    }
  }
}

// Makes this kind of call, about any of the states so far.
fn Search.make(edit self, call: LastCall) {
  family = @rng.below(@families.size)
  from = @draw_member(family)
  changes = @draw_changes()
  var state = @store.expand(from)
  for change in changes { state[change.position] = change.value }
  handle = match call {
    :add => @store.add(state).handle
    :add_successor => @store.add_successor(from, state).handle
    :add_successors => @store.add_successors(from, [state])[0].handle
    :add_changes => @add_changes(:add_changes, from, changes)
    :add_batch => @add_changes(:add_batch, from, changes)
    :expand_into => return @store.expand_into(from, edit state)
  }

  @families[family].push(handle)
}

fn Search.time_successor(edit self, way: Way, choice: Parent, last_call: LastCall) -> Duration {
  @make(last_call)
  family = @rng.below(@families.size)
  parent = match choice {
    :initial => @families[family][0]
    :newest => @families[family][@families[family].size - 1]
    :drawn => @draw_member(family)
  }

  changes = @draw_changes()
  time(() => { _ = @add_changes(way, parent, changes) })
}

fn time<E>(work: fn() fails E) -> Duration fails E {
  start = Clock.monotonic()
  work()
  Clock.monotonic() - start
}

// A median isn't moved by a table that grows, or by a pause of the machine.
fn median<E>(sample: fn() -> Duration fails E) -> Duration fails E {
  List.filled_by(9, _ => sample()).sorted()[4]
}

fn main() -> u8 {
  var search = Search { store: Store.new(width), rng: random.new(1) }, has_slow_case = false
  states = List.filled_by(6, _ => List.filled_by(width, _ => u32(search.rng.below(1000))))
  for state in states { search.families.push([search.store.add(state).handle]) }

  whole_walk = median(() => time(() => { _ = search.store.add(states[0]) }))
  for way in Way.all {
    for parent in Parent.all {
      for last_call in LastCall.all {
        taken = median(() => search.time_successor(way, parent, last_call))
        if taken * least_saving <= whole_walk { continue }
        has_slow_case = true
        Console.print(
          "{way.name}, {parent.name} parent, after {last_call.name}: {taken} of {whole_walk}"
        )
      }
    }
  }

  if has_slow_case { 1 } else { 0 }
}
