// How much of the full ride one seat plays.

import ./lead { Lead, per_percent }

pub type Percent = Int where 0 <= it <= 100

pub type Strength {
  // The rider's own setting.
  pub setting: Percent = 100,
  // What the seat plays at. It's none until the seat joins the film.
  aim: Percent? = none,
}

pub fn Strength.new() -> Strength { Strength {} }

// Whether the seat plays the whole ride, and hasn't been asked for less.
pub inline fn Strength.is_full(self) -> Bool { @aim == 100 and @setting == 100 }

// The seat has left the film, and will fade straight in to whatever is asked for by then.
pub fn Strength.leave(edit self) { @aim = none }

// Lets a frame's time pass.
pub fn Strength.advance(edit self) {
  if @aim is none { @aim = @setting }
}

// The lead as this seat plays it.
pub fn Strength.applied_to(self, lead: Lead) -> Lead {
  lead.at_strength((@aim else @setting) * per_percent)
}
