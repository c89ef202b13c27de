// Finds a successor's root by walking just the changed branches of its parent's tree.
//
// The walk goes from each change to the next, up as far as the part that has both and then down.
// It keeps its own way back in an array, so it can't run out of stack.

part proofs/walk

import ./differences { Change, are_inside, changed, is_in_order }
import ./pairs { Full, Pair }
import ./parts { Parts, Width, max_levels }

// A part that the walk is inside, which covers `start..end`. It has the halves `before` in the
// parent, and `halves` with the changes so far. Going down by `before` lets the processor start on
// the right half while it's still looking up the left's new number.
data Branch { before: Pair = Pair(0, 0), halves: Pair = Pair(0, 0), start: Size = 0, end: Size = 0 }

inline fn Branch.new(halves: Pair, start: Size, end: Size) -> Branch {
  Branch { before: halves, halves, start, end }
}

inline fn Branch.middle(self) -> Size { (@start + @end + 1) / 2 }

// The same branch, with another number for its half that starts here.
inline fn Branch.with_half(self, start: Size, number: u32) -> Branch {
  halves = if start == @start {
    Pair(number, @halves.right())
  } else {
    Pair(@halves.left(), number)
  }

  Branch { ..self, halves }
}

// Room for the branches from the root down to the one that the walk's part is a half of. A store
// keeps one, since clearing it for each walk would take as long as a short walk does.
pub type Trail { branches: [Branch; max_levels] = [Branch {}; max_levels] }

pub fn Trail.new() -> Trail { Trail {} }

// The first `level` branches of the trail lead to `here`. The trail is apart so that this can stay
// in registers.
type Walk { here: Branch, level: Size = 0 }

// Returns the root of the state that has this root, with these changes made, and stores its parts
// that are new. A pair is interned once, as the walk leaves it, so none is stored for a
// half-changed state.
internal fn changed_root(
  edit stored: Parts,
  root: Pair,
  width: Width,
  sorted: [Change],
  edit trail: Trail,
) -> Pair fails Full {
  spec first = (old stored).joined_values(root, width, 0)
  spec target = changed(first, sorted)
  proved require stored.is_root(root, first) and stored.levels.size <= max_levels
  proved require is_in_order(sorted) and are_inside(sorted, width)
  claim never panics
  claim terminates
  claim stored.extends(old stored)
  claim if succeeds { stored.is_root(result, target) } else { stored.refuses(target, 0) }

  var walk = Walk { here: Branch(root, 0, width) }
  for at, change in sorted {
    spec state = changed(first, sorted[..at])

    invariant stored.extends(old stored) and walk.is_in(trail, stored, state)
    invariant every later in at..sorted.size { walk.here.is_ready_for(sorted[later].position) }

    proof differences.start_is_settled(first, sorted, at)
    while change.position >= walk.here.end {
      decreases walk.level
      invariant stored.extends(old stored) and walk.is_in(trail, stored, state)

      walk.climb(trail, edit stored, proof_only(state), proof_only(target))
    }

    walk.make(edit trail, stored, change, proof_only(state))
  }

  while walk.level > 0 {
    decreases walk.level
    invariant stored.extends(old stored) and walk.is_in(trail, stored, target)

    walk.climb(trail, edit stored, proof_only(target), proof_only(target))
  }

  walk.here.halves
}

// Goes down to the change's position, and sets its value.
inline fn Walk.make(
  edit self,
  edit trail: Trail,
  stored: Parts,
  change: Change,
  state: ProofOnly<List<u32>>,
) {
  proved require @is_in(trail, stored, state)
    and @here.is_ready_for(change.position)
    and change.position < @here.end
  claim never panics
  claim @is_in(trail, stored, state.with_item_at(change.position, change.value))
  claim @here.is_ready_for(change.position)

  loop {
    decreases max_levels - @level
    invariant @is_in(trail, stored, state)
      and @here.is_ready_for(change.position)
      and change.position < @here.end

    middle = @here.middle()
    (number, start, end) = if change.position < middle {
      (@here.before.left(), @here.start, middle)
    } else {
      (@here.before.right(), middle, @here.end)
    }

    if end - start == 1 { break }
    prove stored.is_part(number, state[start..end], @level)
    trail.branches[@level] = @here
    @here = Branch(stored.halves(@level, number), start, end)
    @level += 1
  }

  spec after = state.with_item_at(change.position, change.value)
  proof way_back_is_kept(
    trail.branches[..@level],
    @here.start,
    @here.end,
    stored,
    stored,
    state,
    after,
  )
  @here = @here.with_half(change.position, change.value)
}

// Stores the part that the walk is in, and goes up to the one that it's a half of.
inline fn Walk.climb(
  edit self,
  trail: Trail,
  edit stored: Parts,
  state: ProofOnly<List<u32>>,
  target: ProofOnly<List<u32>>,
) fails Full {
  proved require @is_in(trail, stored, state) and @level > 0
  proved require target.size == state.size and target[..@here.end] == state[..@here.end]
  claim never panics
  claim stored.extends(old stored)
  claim if succeeds {
    @is_in(trail, stored, state) and @level < old @level and @here.is_ready_for(old @here.end)
  } else {
    stored.refuses(target, 0)
  }

  spec (start, end) = (@here.start, @here.end)
  spec way_back = trail.branches[..@level]
  @level -= 1
  number = stored.intern_halves(@level, @here.halves, proof_only(state[start..end])) catch full {
    proof refusal_reaches_root(way_back, start, end, old stored, state, stored, target)
    fail full
  }

  proof way_back_is_kept(way_back, start, end, old stored, stored, state, state)
  @here = trail.branches[@level].with_half(@here.start, number)
}
