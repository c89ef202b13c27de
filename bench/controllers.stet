// Times a search of a controller, with one way of adding successors.
//
// With `elevator 4` or `units 8`, it's the load that the package is tuned for.

import ../demo/elevator { Controller, Floors }
import ../support/ways { Way, timed_ways }
import ./search { World }
import ./units { Units }

fn parse_world(name: Str, size: Int) -> World? {
  match name {
    "elevator" => :elevator(Controller { floors: try Floors.of(size), interlock: :checks_motor })
    "units" if 1 <= size <= 100 => :units(Units { count: size })
    else => none
  }
}

fn parse_arguments() -> (World, Way)? {
  [name, size, way_name] = Env.args() else return none
  way = try timed_ways.first_where(timed => timed.name == way_name.text())
  (try parse_world(name.text(), try size.to_int()), way)
}

fn main() -> u8 {
  (world, way) = parse_arguments() else {
    Log.line("usage: controllers (elevator FLOORS | units COUNT) WAY")
    Log.line("WAY is add_batch, add_changes or add_successor")
    return 2
  }

  start = Clock.monotonic()
  totals = world.search(way)
  time = Clock.monotonic() - start
  Console.print(
    "{totals.states} states, {totals.successors} successors, checksum {totals.checksum}"
  )

  nanoseconds = 1000.0 * F64(time.micros()) / F64(totals.successors)
  bytes = F64(totals.bytes) / F64(totals.states)
  Log.line(
    "{time.ms()} ms, {nanoseconds.to_fixed(1)} ns a successor, {bytes.to_fixed(1)} bytes a state"
  )
  0
}
