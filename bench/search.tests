import ../support/ways { timed_ways }

// The same search with no store: whole states in a Map, and each one's parent in a list.
fn World.plain_search(self) -> Totals {
  var states: List<List<u32>> = [@initial_state()], parents: List<Int> = [0], next = 0
  var indexes = Map.of_pairs([(@initial_state(), 0)]), totals = Totals {}
  while next < states.size {
    state = copy states[next]
    @each_move(state, changes => {
      var successor = copy state
      for change in changes { successor[change.position] = change.value }
      index = indexes.get_or_insert(successor, states.size)
      totals.successors += 1
      totals.mix(u32(index))
      if index == states.size {
        states.push(successor)
        parents.push(next)
      }
    })

    next += 1
  }

  for number in 0..path_count {
    var path: List<Int> = [number * states.size / path_count]
    while path[0] != 0 { path.insert(0, parents[path[0]]) }
    for step in path {
      for value in states[step] { totals.mix(value) }
    }
  }

  Totals { ..totals, states: states.size }
}

test "a search of a controller gets the handles and paths that a plain one does" {
  world: World = each(
    :elevator(Controller { floors: 2, interlock: :checks_motor }),
    :units(Units { count: 1 }),
    :units(Units { count: 4 }),
  )
  expected = world.plain_search()
  for way in timed_ways { expect Totals { ..world.search(way), bytes: 0 } == expected }
}
