// A controller for units that share a lock and a counter. A unit prepares a job, waits for the
// lock, adds one to the counter, and lets go.
//
// A state is each unit's values in turn, and then the shared ones.

import treestore { Change }

pub data Units { count: Int } where 1 <= count <= 100

// A unit's values. They're followed by its settings, which never change.
type Field = phase | timer | is_busy | is_asking | is_writing

type Shared = is_locked | owner | counter | counter_limit

const unit_size = 12
const job_ticks: u32 = 2
const counter_limit: u32 = 6

const idle: u32 = 0
const preparing: u32 = 1
const waiting: u32 = 2
const holding: u32 = 3
const writing: u32 = 4
const resting: u32 = 5

pub fn Units.width(self) -> Int { @count * unit_size + Shared.all.size }

fn position(unit: Int, field: Field) -> Int { unit * unit_size + Int(field) }
fn Units.position(self, shared: Shared) -> Int { @count * unit_size + Int(shared) }

fn set(unit: Int, field: Field, value: u32) -> Change {
  Change { position: position(unit, field), value }
}

fn Units.set(self, shared: Shared, value: u32) -> Change {
  Change { position: @position(shared), value }
}

pub fn Units.initial_state(self) -> List<u32> {
  var state = List.filled(@width(), u32(0))
  for unit in 0..@count {
    for setting in Field.all.size..unit_size {
      state[unit * unit_size + setting] = u32(10 * unit + setting)
    }
  }

  state[@position(:counter_limit)] = counter_limit
  state
}

// Calls `visit` with the changes of each thing that can happen next.
pub fn Units.each_move<E>(self, state: [u32], visit: fn([Change]) fails E) fails E {
  for unit in 0..@count {
    phase = state[position(unit, :phase)]
    if phase == idle {
      visit([set(unit, :phase, preparing), set(unit, :timer, job_ticks), set(unit, :is_busy, 1)])
    } else if phase == preparing {
      if state[position(unit, :timer)] > 1 {
        visit([set(unit, :timer, state[position(unit, :timer)] - 1)])
      } else {
        visit([set(unit, :phase, waiting), set(unit, :timer, 0), set(unit, :is_asking, 1)])
      }

      // The job can be called off.
      visit([set(unit, :phase, idle), set(unit, :timer, 0), set(unit, :is_busy, 0)])
    } else if phase == waiting {
      if state[@position(:is_locked)] == 0 {
        visit([
          @set(:is_locked, 1),
          @set(:owner, u32(unit)),
          set(unit, :phase, holding),
          set(unit, :is_asking, 0),
        ])
      }

      // It can give up.
      visit([set(unit, :phase, resting), set(unit, :is_asking, 0)])
    } else if phase == holding {
      next_count = (state[@position(:counter)] + 1) % counter_limit
      visit([set(unit, :phase, writing), set(unit, :is_writing, 1), @set(:counter, next_count)])
    } else if phase == writing {
      visit([
        set(unit, :phase, resting),
        set(unit, :is_writing, 0),
        @set(:is_locked, 0),
        @set(:owner, 0),
      ])
    } else {
      visit([set(unit, :phase, idle), set(unit, :is_busy, 0)])
    }
  }
}
