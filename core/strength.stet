// How much of the full ride one seat plays, and how it eases from one strength to another.

import ./drive { Drive, GlideFrames }
import ./fixed
import ./lead { Lead, Portion, per_percent }

pub type Percent = Int where 0 <= it <= 100

// The way to a new strength, along the S-curve of a switch-on.
type Change { from: Portion, to: Percent, elapsed: GlideFrames = 0 }

pub type Strength {
  // The rider's own setting.
  pub setting: Percent = 100,
  // What the seat plays at, or is changing to. It's none until the seat joins the film.
  aim: Percent? = none,
  change: Change? = none,
}

pub fn Strength.new() -> Strength { Strength {} }

// Whether the seat plays the whole ride, and hasn't been asked for less.
pub inline fn Strength.is_full(self) -> Bool { @aim == 100 and @setting == 100 and @change is none }

// The seat has left the film, and will fade straight in to whatever is asked for by then.
pub fn Strength.leave(edit self) { self = Strength { setting: @setting } }

// Lets a frame's time pass, and returns whether a change started in it.
pub fn Strength.advance(edit self, drive: Drive) -> Bool {
  if @change is some(change) and change.elapsed >= drive.glide_frames { @change = none }
  aim = @aim else @setting
  if aim != @setting {
    from = if @change is some(change) {
      change.at(change.elapsed, drive)
    } else {
      aim * per_percent
    }

    @change = Change { from, to: @setting }
  }

  @aim = @setting
  if edit @change is some(change) { change.elapsed += 1 }
  aim != @setting
}

// The lead as this seat plays it.
pub fn Strength.applied_to(self, lead: Lead, drive: Drive) -> Lead {
  if @change is some(change) {
    frame = change.elapsed
    return lead.at_strength(
      change.at(frame, drive),
      change.at(frame - 1, drive),
      change.at(frame - 2, drive),
    )
  }

  steady = (@aim else @setting) * per_percent
  lead.at_strength(steady, steady, steady)
}

// The strength once a change has gone on for so many frames.
fn Change.at(self, frame: Int, drive: Drive) -> Portion {
  if frame < 0 { return @from }
  goal = @to * per_percent
  goal + fixed.scale(@from - goal, drive.still_to_go(max(drive.glide_frames - frame, 0)))
}
