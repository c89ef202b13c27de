// Why a walk ends at the root of the changed state.

part of walk

// Whether the walk is somewhere in this state's tree, with the right numbers for all that isn't on
// its way back.
spec fn Walk.is_in(self, trail: Trail, stored: Parts, state: [u32]) -> Bool {
  @level <= stored.levels.size <= max_levels
    and @here.start < @here.end <= state.size
    and stored.are_halves(@here.halves, state[@here.start..@here.end], @level)
    and is_way_back(trail.branches[..@level], @here.start, @here.end, stored, state)
}

// Whether `before` is still right for each half that the walk could go down, from this position on.
spec fn Branch.is_ready_for(self, position: Int) -> Bool {
  @start <= position
    and (position >= @middle() or @middle() - @start <= 1 or @before.left() == @halves.left())
    and (position >= @end or @end - @middle() <= 1 or @before.right() == @halves.right())
}

// Whether these branches lead from the root to `start..end`, and each has its other half's number.
spec fn is_way_back(above: [Branch], start: Int, end: Int, stored: Parts, state: [u32]) -> Bool {
  decreases above.size

  outer = above.last() else return start == 0 and end == state.size
  level = above.size - 1
  middle = outer.middle()
  outer.start <= start
    and start + 1 < end <= outer.end <= state.size
    and (if start < middle {
      start == outer.start
        and end == middle
        and outer.is_ready_for(middle)
        and stored.is_part(outer.halves.right(), state[middle..outer.end], level)
    } else {
      start == middle
        and end == outer.end
        and stored.is_part(outer.halves.left(), state[outer.start..middle], level)
    })
    and is_way_back(above[..level], outer.start, outer.end, stored, state)
}

// Storing parts doesn't spoil the way back, and nor does changing values where the walk is.
proof fn way_back_is_kept(
  above: [Branch],
  start: Int,
  end: Int,
  before: Parts,
  after: Parts,
  state: [u32],
  other: [u32],
) {
  require is_way_back(above, start, end, before, state), after.extends(before)
  require other.size == state.size
  require every at in 0..state.size { start <= at < end or other[at] == state[at] }
  decreases above.size
  claim is_way_back(above, start, end, after, other)

  if above.last() is some(outer) {
    way_back_is_kept(above[..above.size - 1], outer.start, outer.end, before, after, state, other)
  }
}

// A state isn't stored if one of its parts isn't.
proof fn refusal_reaches_root(
  above: [Branch],
  start: Int,
  end: Int,
  before: Parts,
  state: [u32],
  stored: Parts,
  target: [u32],
) {
  require above.size > 0, is_way_back(above, start, end, before, state), target.size == state.size
  require stored.refuses_part(target[start..end], above.size - 1)
  decreases above.size
  claim stored.refuses(target, 0)

  level = above.size - 1
  outer = above[level]
  if level > 0 {
    refusal_reaches_root(above[..level], outer.start, outer.end, before, state, stored, target)
  }
}
