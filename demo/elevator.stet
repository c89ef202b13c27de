// A controller for two elevator cars that share their hall calls.
//
// A state is the first car's values, a call light for each floor, and then the second car's values.
// That keeps each car within one half of the state, where it compresses best.

import treestore { Change }

pub type Floors = Int where 2 <= it <= 100

// How the controller decides that the "open door" button is safe to obey. Trusting the timer is a
// bug, which the search finds.
pub type Interlock = trusts_timer | checks_motor

pub data Controller { floors: Floors, interlock: Interlock }

// A car's values. They're followed by a button light for each floor.
type Field = floor | going_up | motor_on | door_open | timer

const car_count = 2
const door_ticks: u32 = 2
const travel_ticks: u32 = 1

pub fn Controller.width(self) -> Int { car_count * @car_size() + @floors }

fn Controller.car_size(self) -> Int { Field.all.size + @floors }
fn Controller.car_start(self, car: Int) -> Int { car * (@car_size() + @floors) }
fn Controller.field(self, car: Int, field: Field) -> Int { @car_start(car) + Int(field) }
fn Controller.button(self, car: Int, floor: Int) -> Int { @car_start(car) + Field.all.size + floor }
fn Controller.call(self, floor: Int) -> Int { @car_size() + floor }

// Both cars are idle on floor 0.
pub fn Controller.initial_state(self) -> List<u32> { List.filled(@width(), u32(0)) }

pub fn Controller.is_safe(self, state: [u32]) -> Bool {
  for car in 0..car_count {
    if state[@field(car, :motor_on)] == 1 and state[@field(car, :door_open)] == 1 { return false }
  }

  true
}

// Calls `visit` with the changes of each thing that can happen next.
pub fn Controller.each_move<E>(self, state: [u32], visit: fn([Change]) fails E) fails E {
  for floor in 0..@floors {
    for light in [@button(0, floor), @call(floor), @button(1, floor)] {
      if state[light] == 0 { visit([Change { position: light, value: 1 }]) }
    }
  }

  for car in 0..car_count {
    @tick(state, car, visit)
    guard: Field = if @interlock is :trusts_timer { :timer } else { :motor_on }
    if state[@field(car, guard)] == 0 {
      visit([@set(car, :door_open, 1), @set(car, :timer, door_ticks)])
    }
  }
}

// What a car does by itself as time passes.
fn Controller.tick<E>(self, state: [u32], car: Int, visit: fn([Change]) fails E) fails E {
  floor = state[@field(car, :floor)]
  timer = state[@field(car, :timer)]
  is_going_up = state[@field(car, :going_up)] == 1
  is_wanted_above = @is_wanted(state, car, floor + 1, @floors)
  is_wanted_below = @is_wanted(state, car, 0, floor)
  is_wanted_ahead = if is_going_up { is_wanted_above } else { is_wanted_below }

  if timer > 0 {
    visit([@set(car, :timer, timer - 1)])
  } else if state[@field(car, :motor_on)] == 1 {
    next_floor = if is_going_up { floor + 1 } else { floor - 1 }
    visit([@set(car, :floor, next_floor), @set(car, :motor_on, 0)])
  } else if state[@field(car, :door_open)] == 1 {
    visit([@set(car, :door_open, 0)])
  } else if @is_wanted(state, car, floor, floor + 1) {
    visit([
      @set(car, :door_open, 1),
      @set(car, :timer, door_ticks),
      Change { position: @button(car, floor), value: 0 },
      Change { position: @call(floor), value: 0 },
    ])
  } else if is_wanted_ahead {
    visit([@set(car, :motor_on, 1), @set(car, :timer, travel_ticks)])
  } else if is_wanted_above or is_wanted_below {
    visit([@set(car, :going_up, if is_going_up { 0 } else { 1 })])
  }
}

// Whether a light asks for the car on any floor in `low..high`.
fn Controller.is_wanted(self, state: [u32], car: Int, low: Int, high: Int) -> Bool {
  state[@button(car, low)..@button(car, high)].has(1) or state[@call(low)..@call(high)].has(1)
}

fn Controller.set(self, car: Int, field: Field, value: u32) -> Change {
  Change { position: @field(car, field), value }
}

// A name for each position of a state.
pub fn Controller.value_names(self) -> List<Text> {
  var names = List<Text>.filled(@width(), "")
  for floor in 0..@floors { names[@call(floor)] = "call[{floor}]" }
  for car in 0..car_count {
    for field in Field.all { names[@field(car, field)] = "car{car}.{field.name}" }
    for floor in 0..@floors { names[@button(car, floor)] = "car{car}.button[{floor}]" }
  }

  names
}
