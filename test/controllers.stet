// Checks the built package on searches of millions of a controller's states.

import ../bench/search { Totals, World }
import ../bench/units { Units }
import ../demo/elevator { Controller }
import ../support/ways { Way, timed_ways }

fn check_totals(world: World, way: Way, expected: Totals) {
  totals = world.search(way)
  if Totals { ..totals, bytes: 0 } != expected { panic("{way.name} gave {totals}, not {expected}") }
  if totals.bytes > 16 * totals.states { panic("a state takes more than two words: {totals}") }
}

// The totals are those of a store that walked the tree for every successor.
fn main() {
  elevator: World = :elevator(Controller { floors: 4, interlock: :checks_motor })
  check_totals(elevator, :add_batch, Totals {
    states: 7_916_704,
    successors: 74_821_264,
    checksum: 13903286715356760276,
  })

  for way in timed_ways {
    check_totals(:units(Units { count: 7 }), way, Totals {
      states: 1_781_250,
      successors: 17_587_500,
      checksum: 9927822074179470891,
    })
  }
}
