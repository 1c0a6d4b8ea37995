// How much of the full ride one seat plays, and how it eases from one strength to another.

import ./drive { Drive, GlideFrames }
import ./fixed
import ./lead { Lead, Portion, per_percent }
import ./pistons { level }

pub type Percent = Int where 0 <= it <= 100

// The way to a new strength. As in a seat's glide, an imaginary strength brakes evenly from where
// the last change had got to, and the real one crosses from that to its goal along an S-curve. So
// its rate never jumps, however often it's changed.
type Change {
  // The strength in the two frames that came before this change.
  before: Portion,
  from: Portion,
  // Where the imaginary strength stops, and after how many frames.
  stop: Portion,
  coasting: GlideFrames = 0,
  to: Percent,
  // The range that has been asked for since the seat last settled.
  lowest: Percent,
  highest: Percent,
  elapsed: GlideFrames = 0,
}
  claim @lowest <= @to <= @highest and @has_in_range(@from) and @has_in_range(@stop)

pub type Strength {
  // The rider's own setting.
  pub setting: Percent = 100,
  // What the seat plays at, or is changing to.
  aim: Percent = 100,
  change: Change? = none,
  // Until the seat joins the film, a setting needs no easing.
  has_joined: Bool = false,
}
  claim if @change is some(change) { @has_joined and change.to == @aim }

pub fn Strength.new() -> Strength { Strength {} }

// Whether the seat plays the whole ride, and hasn't been asked for less.
pub inline fn Strength.is_full(self, house_limit: Percent) -> Bool {
  @has_joined and @aim == 100 and @wanted(house_limit) == 100 and @change is none
}

// What the seat should play at.
pub inline fn Strength.wanted(self, house_limit: Percent) -> Percent { min(@setting, house_limit) }

// The seat has left the film, and will fade straight in to whatever is asked for by then.
pub fn Strength.leave(edit self) { self = Strength { setting: @setting } }

// A change that's under way goes on through frames that weren't shown.
pub fn Strength.skip(edit self, frames: Size, drive: Drive) {
  if edit @change is some(change) {
    change.elapsed = min(change.elapsed + frames, drive.glide_frames)
  }
}

// Lets a frame's time pass, and returns whether a change started in it.
pub fn Strength.advance(edit self, house_limit: Percent, drive: Drive) -> Bool {
  claim @has_joined and @aim == (old self).wanted(house_limit) and @setting == old @setting
  claim result == (old @has_joined and @aim != old @aim)

  // Only a new aim starts the time again, and a change is over after the frames of a switch-on.
  claim @frames_left(drive)
    == if result { drive.glide_frames - 1 } else { max((old self).frames_left(drive) - 1, 0) }

  // The range only ever takes in what was asked for, and it starts afresh once a change is over.
  claim min((old self).range(drive).0, @aim) <= @range(drive).0
    and @range(drive).1 <= max((old self).range(drive).1, @aim)

  wanted = @wanted(house_limit)
  is_new = @has_joined and wanted != @aim
  if is_new {
    @change = (@change else Change.at_rest(@aim)).turned_to(wanted, drive)
  } else if @change is some(change) and change.is_over(drive) {
    @change = none
  }

  (@aim, @has_joined) = (wanted, true)
  if edit @change is some(change) { change.elapsed += 1 }
  is_new
}

// The lead as this seat plays it.
pub inline fn Strength.applied_to(self, lead: Lead, drive: Drive) -> Lead {
  claim result.pose.is_between(level, lead.pose)
  claim if @frames_left(drive) == 0 { result.pose == lead.pose.at_percent(@aim) }
  claim result.pose.is_between(
    lead.pose.at_percent(@range(drive).0),
    lead.pose.at_percent(@range(drive).1),
  )

  if @change is some(change) {
    frame = change.elapsed
    return lead.at_strength(
      change.at(frame, drive),
      change.at(frame - 1, drive),
      change.at(frame - 2, drive),
    )
  }

  steady = @aim * per_percent
  lead.at_strength(steady, steady, steady)
}

fn Change.at_rest(percent: Percent) -> Change {
  steady = percent * per_percent
  Change {
    before: steady,
    from: steady,
    stop: steady,
    to: percent,
    lowest: percent,
    highest: percent,
  }
}

fn Change.is_over(self, drive: Drive) -> Bool { @elapsed >= drive.glide_frames }

// A new change, from the strength that this one has reached, and at the rate that it has.
fn Change.turned_to(self, to: Percent, drive: Drive) -> Change {
  (before, from) = (@at(@elapsed - 1, drive), @at(@elapsed, drive))
  lowest = min(if @is_over(drive) { @to } else { @lowest }, to)
  highest = max(if @is_over(drive) { @to } else { @highest }, to)
  step = from - before
  room = if step > 0 { highest * per_percent - from } else { from - lowest * per_percent }

  // It brakes over half of the change, or sooner if that would take it out of the range.
  coasting = if step == 0 { 0 } else { min(2 * room / step.abs(), drive.glide_frames / 2) }
  Change { before, from, stop: from + step * coasting / 2, coasting, to, lowest, highest }
}

// The strength once a change has gone on for so many frames.
fn Change.at(self, frame: Int, drive: Drive) -> Portion {
  claim if frame >= 0 { @has_in_range(result) }
  claim if frame >= drive.glide_frames { result == @to * per_percent }

  if frame < 0 { return @before }
  left = max(@coasting - frame, 0)
  to_stop = fixed.share_within(@coasting * (@coasting + 1), left * (left + 1))
  braking = @stop + fixed.scale(@from - @stop, to_stop)
  goal = @to * per_percent
  goal + fixed.scale(braking - goal, drive.still_to_go(max(drive.glide_frames - frame, 0)))
}

spec fn Change.has_in_range(self, portion: Int) -> Bool {
  @lowest * per_percent <= portion <= @highest * per_percent
}

// How many more frames the latest change takes.
pub spec fn Strength.frames_left(self, drive: Drive) -> Int {
  if @change is some(change) { max(drive.glide_frames - change.elapsed, 0) } else { 0 }
}

// The lowest and the highest percentage that have been asked for since the strength last settled.
pub spec fn Strength.range(self, drive: Drive) -> (Int, Int) {
  if @change is some(change) and not change.is_over(drive) {
    (change.lowest, change.highest)
  } else {
    (@aim, @aim)
  }
}

// Whether at least a frame's time has passed since `before`. The strength is a frame nearer to what
// was asked for, unless that's new, and its range has taken in nothing else.
pub spec fn Strength.is_after(self, before: Strength, house_limit: Percent, drive: Drive) -> Bool {
  wanted = min(before.setting, house_limit)
  frames = if wanted == before.aim { before.frames_left(drive) } else { drive.glide_frames }
  @setting == before.setting
    and @aim == wanted
    and @frames_left(drive) <= max(frames - 1, 0)
    and min(before.range(drive).0, wanted) <= @range(drive).0
    and @range(drive).1 <= max(before.range(drive).1, wanted)
}

// Whether there's no change under way, and none to start.
pub spec fn Strength.is_steady(self, house_limit: Percent, drive: Drive) -> Bool {
  not @has_joined or @aim == @wanted(house_limit) and @frames_left(drive) == 0
}
