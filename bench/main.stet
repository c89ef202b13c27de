// Times each way of adding successors, beside a plain Set of whole states.
//
// Its arguments are the number of dials and the width of a state. There are 4^dials states.

import ../support/ways { timed_ways }
import ./dials { Dials }

fn print_time(name: Str, world: Dials, start: MonotonicTime) {
  time = Clock.monotonic() - start
  Console.print("{name.pad_end(14)} {time.micros() * 1000 / world.move_count()} ns a successor")
}

fn parse_arguments() -> Dials? {
  [dials, values] = Env.args() else return none
  count = try dials.to_int()
  width = try values.to_int()
  if 1 <= count <= 15 and 2 * count <= width <= 1 << 30 { Dials { count, width } } else { none }
}

fn main() -> u8 {
  world = parse_arguments() else {
    Log.line("usage: bench DIALS WIDTH, with 1 to 15 dials, and a width of at least twice that")
    return 2
  }

  Console.print("{world.state_count().with_commas()} states of {4 * world.width} bytes")
  for way in timed_ways {
    start = Clock.monotonic()
    store = world.search(way)
    print_time(way.name, world, start)
    Console.print("{"".pad_end(14)} {store.bytes_used() / store.size()} bytes a state")
  }

  start = Clock.monotonic()
  if world.plain_search() != world.state_count() { panic("the plain search missed a state") }
  print_time("plain Set", world, start)
  0
}
