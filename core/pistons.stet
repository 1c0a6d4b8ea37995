// A seat's three pistons, and the ways to move them together.

import ./fixed { Share }

// Heights above the level, centered position, or changes in them, in nanometers. The unit is that
// fine because felt motion is a second difference, which magnifies rounding at high frame rates.
pub data Pistons { front: Int, left: Int, right: Int }

pub const level = Pistons { front: 0, left: 0, right: 0 }

// How far the farthest piston is from zero.
pub fn Pistons.reach(self) -> Int {
  claim @is_within(result) and not @is_within(result - 1)

  max(@front.abs(), max(@left.abs(), @right.abs()))
}

// The same as `reach() <= limit`, but quicker.
internal fn Pistons.fits(self, limit: Size) -> Bool {
  -limit <= @front <= limit and -limit <= @left <= limit and -limit <= @right <= limit
}

pub fn Pistons.plus(self, other: Pistons) -> Pistons {
  Pistons { front: @front + other.front, left: @left + other.left, right: @right + other.right }
}

pub fn Pistons.minus(self, other: Pistons) -> Pistons {
  Pistons { front: @front - other.front, left: @left - other.left, right: @right - other.right }
}

internal fn Pistons.scaled(self, share: Share) -> Pistons {
  claim result.is_fraction_of(self, share, fixed.one)

  Pistons {
    front: fixed.scale(@front, share),
    left: fixed.scale(@left, share),
    right: fixed.scale(@right, share),
  }
}

// Reduces all three by one factor, just enough that none is beyond `limit`.
internal fn Pistons.shrunk_to(self, limit: Size) -> Pistons {
  claim result.is_within(limit) and result.is_between(level, self)
  claim result.is_near(self, max(@reach() - limit, 0))
  claim if @is_within(limit) {
    result == self
  } else {
    result.is_fraction_of(self, limit, @reach())
  }

  reach = @reach()
  if reach <= limit { return self }
  Pistons {
    front: shrink(@front, limit, reach),
    left: shrink(@left, limit, reach),
    right: shrink(@right, limit, reach),
  }
}

fn shrink(height: Int, limit: Size, reach: Int) -> Int {
  require limit < reach and -reach <= height <= reach

  claim result == height * limit / reach
  claim limit - reach <= height - result <= reach - limit
  claim -limit <= result <= limit and min(height, 0) <= result <= max(height, 0)

  Int(i128(height) * limit / reach)
}

// Moves in a straight line toward `goal`, with no piston going farther than `max_step`.
internal fn Pistons.toward(self, goal: Pistons, max_step: Size) -> Pistons {
  claim result.is_near(self, max_step) and result.is_between(self, goal)
  claim if goal.is_near(self, max_step) {
    result == goal
  } else {
    result.minus(self).is_fraction_of(goal.minus(self), max_step, goal.minus(self).reach())
  }

  @plus(goal.minus(self).shrunk_to(max_step))
}

pub spec fn Pistons.is_within(self, limit: Int) -> Bool { @is_near(level, limit) }

pub spec fn Pistons.is_near(self, other: Pistons, limit: Int) -> Bool {
  -limit <= @front - other.front <= limit
    and -limit <= @left - other.left <= limit
    and -limit <= @right - other.right <= limit
}

pub spec fn Pistons.is_between(self, a: Pistons, b: Pistons) -> Bool {
  min(a.front, b.front) <= @front <= max(a.front, b.front)
    and min(a.left, b.left) <= @left <= max(a.left, b.left)
    and min(a.right, b.right) <= @right <= max(a.right, b.right)
}

// Whether all three are the same fraction of `full`, to the nanometer.
pub spec fn Pistons.is_fraction_of(self, full: Pistons, part: Int, whole: Int) -> Bool {
  whole > 0
    and @front == full.front * part / whole
    and @left == full.left * part / whole
    and @right == full.right * part / whole
}
