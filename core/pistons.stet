// A seat's three pistons, and the ways to move them together.

import ./fixed { Share }

// Heights above the level, centered position, or changes in them, in nanometers. The unit is that
// fine because felt motion is a second difference, which magnifies rounding at high frame rates.
pub data Pistons { front: Int, left: Int, right: Int }

pub const level = Pistons { front: 0, left: 0, right: 0 }

// Two heights of this size can be added or subtracted. It's over four million kilometers.
const max_height = (1 << 62) - 1

// How far the farthest piston is from zero.
pub fn Pistons.reach(self) -> Int {
  require @fits(Int.max_value())

  claim @is_within(result) and not @is_within(result - 1)

  max(@front.abs(), max(@left.abs(), @right.abs()))
}

// The same as `reach() <= limit`, but quicker.
internal fn Pistons.fits(self, limit: Int) -> Bool {
  require limit >= 0

  -limit <= @front <= limit and -limit <= @left <= limit and -limit <= @right <= limit
}

pub inline fn Pistons.plus(self, other: Pistons) -> Pistons {
  require @fits(max_height) and other.fits(max_height)

  Pistons { front: @front + other.front, left: @left + other.left, right: @right + other.right }
}

pub inline fn Pistons.minus(self, other: Pistons) -> Pistons {
  require @fits(max_height) and other.fits(max_height)

  Pistons { front: @front - other.front, left: @left - other.left, right: @right - other.right }
}

internal fn Pistons.scaled(self, share: Share) -> Pistons {
  claim result.is_fraction_of(self, share, fixed.one) and result == @at_gain(share)

  Pistons {
    front: fixed.scale(@front, share),
    left: fixed.scale(@left, share),
    right: fixed.scale(@right, share),
  }
}

// Reduces all three by one factor, just enough that none is beyond `limit`.
internal fn Pistons.shrunk_to(self, limit: Size) -> Pistons {
  require @fits(max_height)

  claim result.is_within(limit) and result.is_between(level, self)
  claim result.is_near(self, max(@reach() - limit, 0))
  claim if @is_within(limit) {
    result == self
  } else {
    result.is_fraction_of(self, limit, @reach())
  }

  reach = @reach()
  if reach <= limit { return self }
  Pistons {
    front: shrink(@front, limit, reach),
    left: shrink(@left, limit, reach),
    right: shrink(@right, limit, reach),
  }
}

fn shrink(height: Int, limit: Size, reach: Int) -> Int {
  require limit < reach and -reach <= height <= reach

  claim result == height * limit / reach
  claim limit - reach <= height - result <= reach - limit
  claim -limit <= result <= limit and min(height, 0) <= result <= max(height, 0)

  Int(i128(height) * limit / reach)
}

// Moves in a straight line toward `goal`, with no piston going farther than `max_step`.
internal fn Pistons.toward(self, goal: Pistons, max_step: Size) -> Pistons {
  require @fits(max_height / 2) and goal.fits(max_height / 2)

  claim result.is_near(self, max_step) and result.is_between(self, goal)
  claim result == @along(goal, max_step)
  claim result.distance_from(self) == min(max_step, goal.distance_from(self))

  @plus(goal.minus(self).shrunk_to(max_step))
}

// How much of the straight way to `goal` can be gone before a piston goes out past `limit`.
internal inline fn Pistons.share_toward(self, goal: Pistons, limit: Size) -> Share {
  require @fits(1 << 55) and goal.fits(1 << 55) and limit <= 1 << 50

  claim if goal.is_within(limit) { result == fixed.one }
  claim if @is_within(limit) {
    every share in 0..=fixed.one { @is_within_at(goal, share, limit) == (share <= result) }
  }

  front = share_toward(@front, goal.front, limit)
  left = share_toward(@left, goal.left, limit)
  right = share_toward(@right, goal.right, limit)
  min(front, min(left, right))
}

inline fn share_toward(height: Int, goal: Int, limit: Size) -> Share {
  require -(1 << 55) <= height <= 1 << 55 and -(1 << 55) <= goal <= 1 << 55 and limit <= 1 << 50

  claim if -limit <= goal <= limit { result == fixed.one }
  claim if -limit <= height <= limit {
    every share in 0..=fixed.one {
      is_within_at(height, goal, share, limit) == (share <= result)
    }
  }

  if -limit <= goal <= limit { return fixed.one }
  (way, room) = if goal > 0 {
    (goal - height, limit - height)
  } else {
    (height - goal, limit + height)
  }

  fixed.share_within(way, max(room, 0))
}

// Whether the point at this share of the way to `goal` is within `limit`, before any rounding.
pub spec fn Pistons.is_within_at(self, goal: Pistons, share: Int, limit: Int) -> Bool {
  is_within_at(@front, goal.front, share, limit)
    and is_within_at(@left, goal.left, share, limit)
    and is_within_at(@right, goal.right, share, limit)
}

pub spec fn is_within_at(height: Int, goal: Int, share: Int, limit: Int) -> Bool {
  opaque

  -limit * fixed.one <= height * fixed.one + (goal - height) * share <= limit * fixed.one
}

pub spec fn Pistons.is_within(self, limit: Int) -> Bool { @is_near(level, limit) }

pub spec fn Pistons.is_near(self, other: Pistons, limit: Int) -> Bool {
  -limit <= @front - other.front <= limit
    and -limit <= @left - other.left <= limit
    and -limit <= @right - other.right <= limit
}

pub spec fn Pistons.is_between(self, a: Pistons, b: Pistons) -> Bool {
  min(a.front, b.front) <= @front <= max(a.front, b.front)
    and min(a.left, b.left) <= @left <= max(a.left, b.left)
    and min(a.right, b.right) <= @right <= max(a.right, b.right)
}

// Whether all three are the same fraction of `full`, to the nanometer.
pub spec fn Pistons.is_fraction_of(self, full: Pistons, part: Int, whole: Int) -> Bool {
  whole > 0
    and @front == full.front * part / whole
    and @left == full.left * part / whole
    and @right == full.right * part / whole
}

// How far the piston that's farthest from `other` is from it.
pub spec fn Pistons.distance_from(self, other: Pistons) -> Int {
  max(
    distance_between(@front, other.front),
    max(distance_between(@left, other.left), distance_between(@right, other.right)),
  )
}

spec fn distance_between(a: Int, b: Int) -> Int { max(a - b, b - a) }

// The point on the straight line to `goal` at which the farthest piston has gone `distance`. All
// three have gone the same fraction of their way, to the nanometer.
pub spec fn Pistons.along(self, goal: Pistons, distance: Int) -> Pistons {
  whole = goal.distance_from(self)
  Pistons {
    front: @front + part_of(goal.front - @front, distance, whole),
    left: @left + part_of(goal.left - @left, distance, whole),
    right: @right + part_of(goal.right - @right, distance, whole),
  }
}

// A fraction of `way`, rounded toward zero. It's never less than none of it, or more than all.
pub spec fn part_of(way: Int, part: Int, whole: Int) -> Int {
  opaque

  claim min(way, 0) <= result <= max(way, 0)
  claim if 0 <= part <= whole and -whole <= way <= whole { -part <= result <= part }
  claim if 0 <= part <= whole and way == whole { result == part }
  claim if 0 <= part <= whole and way == -whole { result == -part }
  claim if part >= whole { result == way }

  if part >= whole { way } else if part <= 0 { 0 } else { way * part / whole }
}

// All three at the same percentage of their heights, rounded toward zero.
pub spec fn Pistons.at_percent(self, percent: Int) -> Pistons {
  Pistons {
    front: part_of(@front, percent, 100),
    left: part_of(@left, percent, 100),
    right: part_of(@right, percent, 100),
  }
}

// All three at the same gain, to the nanometer.
pub spec fn Pistons.at_gain(self, gain: Int) -> Pistons {
  Pistons {
    front: part_of(@front, gain, fixed.one),
    left: part_of(@left, gain, fixed.one),
    right: part_of(@right, gain, fixed.one),
  }
}
