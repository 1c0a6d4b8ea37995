// One seat. Every piston movement is made here, within what its drive allows.

part proofs/seat

import ./drive { Drive, GlideFrames }
import ./film { FrameRate, Motion }
import ./gap { Gap }
import ./glide { Glide, shortcut_is_never_behind }
import ./lead { Lead }
import ./pistons { Pistons, level }
import ./rig { Limits, Pose, Rig, Step }
import ./strength { Percent, Strength }

// What the projector does in one frame's time. A rest starts as a stall, and becomes a pause.
pub type Tick = frame(Lead) | frame_after_drop(Lead) | stall | pause

pub inline fn Tick.is_rest(self) -> Bool { self is :stall | :pause }

pub type Seat {
  pub readonly is_on: Bool = true,
  // Whether it has been off ever since an evacuation.
  is_evacuated: Bool = false,
  pub strength: Strength = Strength(),
  pub readonly pose: Pose = level,
  pub readonly step: Step = level,
  previous_step: Step = level,
  is_following: Bool = true,
  glide: Glide = Glide.from_level(0),
  gap: Gap = Gap(),
  // If only a stall has taken the seat from the film, the frames that its fade-in had left.
  stalled_fade: GlideFrames? = none,
}

pub fn Seat.new() -> Seat { Seat {} }

pub fn Seat.switch_on(edit self) { (@is_on, @is_evacuated) = (true, false) }

pub fn Seat.switch_off(edit self) { @is_on = false }

pub fn Seat.evacuate(edit self) { (@is_on, @is_evacuated) = (false, true) }

// This frame's step less the last one's.
inline fn Seat.speedup(self) -> Pistons { @step.minus(@previous_step) }

pub fn Seat.felt(self, rig: Rig, rate: FrameRate) -> Motion {
  proved require @is_within(rig.limits(rate))

  rig.felt(rate, @pose, @speedup())
}

// Moves for one frame, with the film at this seat's own strength.
pub inline fn Seat.play(edit self, tick: Tick, dropped: Size, house_limit: Percent, drive: Drive) {
  proved require @is_sound(drive)

  claim @is_sound(drive) and @is_after(old self, tick, house_limit, drive)

  if @strength.is_full(house_limit) { return @advance(tick, drive) }
  @play_weaker(tick, dropped, house_limit, drive)
}

// This is kept out of the row's loop, where it would slow the seats that play in full.
fn Seat.play_weaker(edit self, tick: Tick, dropped: Size, house_limit: Percent, drive: Drive) {
  proved require @is_sound(drive)

  claim @is_sound(drive) and @is_after(old self, tick, house_limit, drive)

  if not @is_following and @stalled_fade is none { @strength.leave() }
  @strength.skip(dropped, drive)
  is_new_change = @strength.advance(house_limit, drive)

  // A change opens a gap, as a drop does. It stays empty unless a limit holds the seat back, and
  // then the seat catches up gently.
  own_tick: Tick = match tick {
    :frame(lead) if not is_new_change => :frame(@strength.applied_to(lead, drive))
    :frame(lead) | :frame_after_drop(lead) => :frame_after_drop(@strength.applied_to(lead, drive))
    :stall | :pause => tick
  }

  @advance(own_tick, drive)
}

// Moves for one frame: with the film if it's playing and the seat is on, or else back to level.
inline fn Seat.advance(edit self, tick: Tick, drive: Drive) {
  proved require @is_sound(drive)

  claim @is_sound(drive)
  claim @pose.is_near(old @pose, drive.limits.step) and @step == @pose.minus(old @pose)
  claim @is_switched_as(old self)

  // A seat that's playing the film departs from it only by reducing all three pistons together.
  claim if (old self).is_playing() and tick is :frame(lead) {
    @is_playing() and drive.is_chase(old @pose, lead.pose.shrunk_to(drive.limits.travel), @pose)
  }

  // A drop or a stall never starts a fade, or sets one back.
  claim if @is_on and tick is not :pause and (old self).fade_left() is some(before) {
    @fade_left() is some(now) and now <= before
  }

  // A gap only ends with the seat exactly in step.
  claim if (old self).is_closing_gap() and @is_playing() {
    if tick is :frame(lead) | :frame_after_drop(lead) { @pose == lead.pose }
  }

  // One that's off or resting comes smoothly a frame nearer to being level, and then stays there.
  claim if not @is_on or tick.is_rest() { @is_leveling_from(old self, drive) }

  // Nearly always, a seat is playing and can go straight to the lead's pose.
  if tick is :frame(lead) and @is_playing() and drive.allows(@pose, lead.pose) {
    return @move_to(lead.pose)
  }

  match tick {
    :frame(lead) | :frame_after_drop(lead) if @is_on => if not @is_following {
      @rejoin(lead, drive)
    } else if tick is :frame_after_drop(_) {
      @open_gap(lead, drive)
    }
    else => @leave(drive, is_stall: @is_on and tick is :stall)
  }

  next = match tick {
    :frame(lead) | :frame_after_drop(lead) if @is_following => if @gap.is_open() {
      @close_gap(lead, drive)
    } else {
      drive.next_pose(@pose, @glide.next(lead.pose, drive), is_following: true)
    }
    else => @glide.next_to_level(@pose, @step, drive)
  }

  @move_to(next)
}

inline fn Seat.move_to(edit self, next: Pose) {
  @previous_step = @step
  @step = next.minus(@pose)
  @pose = next
}

// Starts the way back to level, unless the seat is on it already.
inline fn Seat.leave(edit self, drive: Drive, is_stall: Bool) {
  proved require @is_sound(drive)

  claim @is_sound(drive) and not @is_following

  if @is_following {
    @is_following = false
    @stalled_fade = @glide.frames_left
    @glide = Glide(@pose, @step, drive)
  }

  if not is_stall { @stalled_fade = none }
  if @is_evacuated { @glide.take_shortcut(drive) }
}

// Rejoining the film starts the braking over, which makes it longer. So a seat that's braking close
// to the end of its travel carries on until it has room.
fn Seat.rejoin(edit self, lead: Lead, drive: Drive) {
  proved require @is_sound(drive) and not @is_following

  claim if @is_following {
    @glide.is_sound(drive) and @glide.shortcut is none
  } else {
    self == old self
  }

  claim if old @stalled_fade is some(frames) { @fade_left() == frames }

  if @stalled_fade is some(frames_left) {
    // With no fade left, this frame's own motion may slow the seat enough.
    has_room = drive.has_room_to_brake(@pose, @step)
      or frames_left == 0 and drive.has_room_to_brake(@pose, @step.plus(lead.speedup()))
    if not has_room { return }
    @glide = Glide.from_level(frames_left)
    @open_gap(lead, drive)
  } else {
    // A fade waits for twice the room that its braking needs.
    if not drive.has_room_to_brake(@pose, @step.plus(@step)) { return }
    @glide = Glide(@pose, @step, drive)
    @gap = Gap()
  }

  @is_following = true
}

// The film has jumped, and the seat will carry on from where it is, at the speed that it has. If
// it's fading in, the fade goes on, and the gap takes over its braking.
fn Seat.open_gap(edit self, lead: Lead, drive: Drive) {
  claim @gap.is_open() and @glide == (old @glide).without_braking()

  @glide.stop_braking()
  previous = @glide.blend(lead.previous, drive)
  earlier = @glide.blend(lead.earlier, drive, frames_ago: 1)
  @gap.open(@pose.minus(previous), @step.minus(previous.minus(earlier)), lead, drive)
}

// Where this frame takes a seat that's closing a gap.
fn Seat.close_gap(edit self, lead: Lead, drive: Drive) -> Pose {
  require @gap.is_open()
  proved require @glide.is_sound(drive) and @pose.is_within(drive.limits.travel)
  proved require @glide.shortcut is none

  claim @glide.shortcut is none
  claim result.is_within(drive.limits.travel) and drive.is_safe_move(@pose, result)
  claim @glide.is_sound(drive) and @glide.frames_left == max(old @glide.frames_left - 1, 0)
  claim if not @gap.is_open() and @glide.frames_left == 0 { result == lead.pose }

  size = @pose.minus(@glide.blend(lead.previous, drive))
  course = @glide.next(lead.pose, drive)

  if @gap.is_overdue(drive) { return @gap.catch_up(@pose, @step, lead, drive) }

  speedup = course.plus(size).minus(@pose).minus(@step)
  wanted = course.plus(@gap.next(size, speedup, lead, drive))
  if drive.allows(@pose, wanted) { return wanted }

  // The gain has made room for the film, but not for the gap.
  @gap.give_way(@pose, @step, wanted, course, lead.sudden_step().scaled(@glide.done(drive)), drive)
}

// The claims about a seat are written in these terms, which are never compiled.

pub spec fn Seat.is_within(self, limits: Limits) -> Bool {
  @pose.is_within(limits.travel)
    and @step.is_within(limits.step)
    and @previous_step.is_within(limits.step)
}

// What's true of a seat after every frame.
pub spec fn Seat.is_sound(self, drive: Drive) -> Bool {
  @is_within(drive.limits)
    and @glide.is_sound(drive)
    and (@stalled_fade else 0) <= drive.glide_frames
    and not (@is_on and @is_evacuated)
    and if @is_following {
      @glide.shortcut is none
        and drive.can_stop(@pose.front, @step.front)
        and drive.can_stop(@pose.left, @step.left)
        and drive.can_stop(@pose.right, @step.right)
    } else {
      @glide.has_led_to(@pose, @step, drive)
    }
}

// Whether a frame's time has passed since `before`, and has kept each of `advance`'s claims at the
// seat's own strength.
spec fn Seat.is_after(self, before: Seat, tick: Tick, house_limit: Percent, drive: Drive) -> Bool {
  percent = before.strength.wanted(house_limit)
  @pose.is_near(before.pose, drive.limits.step)
    and @step == @pose.minus(before.pose)
    and @is_switched_as(before)
    and @strength.is_after(before.strength, house_limit, drive)
    and (if before.is_playing_steadily(house_limit, drive) and tick is :frame(lead) {
      @is_playing_steadily(house_limit, drive)
        and drive.is_chase(
          before.pose,
          lead.pose.at_percent(percent).shrunk_to(drive.limits.travel),
          @pose,
        )
    })
    and (if @is_on and tick is not :pause and before.fade_left() is some(frames) {
      @fade_left() is some(now) and now <= frames
    })
    and (if before.is_closing_gap() and @is_playing_steadily(house_limit, drive) {
      if tick is :frame(lead) | :frame_after_drop(lead) { @pose == lead.pose.at_percent(percent) }
    })
    and (if not @is_on or tick.is_rest() { @is_leveling_from(before, drive) })
}

// Whether the seat is playing, with no change of strength under way or about to start.
pub spec fn Seat.is_playing_steadily(self, house_limit: Percent, drive: Drive) -> Bool {
  @is_playing() and @strength.is_steady(house_limit, drive)
}

pub spec fn Seat.set_to(self, setting: Percent) -> Seat {
  var seat = self
  seat.strength.setting = setting
  seat
}

pub spec fn Seat.switched(self, is_on: Bool) -> Seat {
  Seat { ..self, is_on, is_evacuated: @is_evacuated and not is_on }
}

pub spec fn Seat.evacuated(self) -> Seat { Seat { ..self, is_on: false, is_evacuated: true } }

// Whether the seat is on, and has finished joining the film and closing any gap.
pub inline fn Seat.is_playing(self) -> Bool {
  @is_on and @is_following and @glide.frames_left == 0 and not @gap.is_open()
}

pub spec fn Seat.is_closing_gap(self) -> Bool { @is_following and @gap.is_open() }

// How many frames of the film the seat needs to finish fading in, unless it has to start over.
pub spec fn Seat.fade_left(self) -> Int? {
  if @is_following { @glide.frames_left } else { @stalled_fade }
}

// Whether the seat is level, with no speed left to lose.
pub spec fn Seat.is_idle(self) -> Bool {
  @pose == level and @step == level and (@is_following or @glide.is_idle())
}

// The most frames that the seat needs to become level, if it's off or resting from now on.
pub spec fn Seat.frames_to_level(self, drive: Drive) -> Int {
  if @is_idle() { return 0 }
  frames = if @is_following { drive.glide_frames } else { @glide.frames_to_level() }
  if @is_evacuated { min(frames, drive.longest_evacuation()) } else { frames }
}

// The glide that a switch-off would give the seat, or has given it, with no shortcut. For a seat
// that's level already, that takes no time.
spec fn Seat.way_back(self, drive: Drive) -> Glide {
  (if @is_following { Glide(@pose, @step, drive) } else { @glide }).without_shortcut()
}

pub spec fn Seat.is_on_way_back_from(self, before: Seat, drive: Drive) -> Bool {
  @way_back(drive).is_after(before.way_back(drive), drive)
}

pub spec fn Seat.has_way_back_of(self, other: Seat, drive: Drive) -> Bool {
  @way_back(drive) == other.way_back(drive)
}

// An evacuation lasts while the seat is still off, or is still on the shortcut that it was given.
pub spec fn Seat.is_in_evacuation(self) -> Bool { @is_evacuated or @glide.shortcut is not none }

// Whether the seat's switch is as it was, and it's only in an evacuation if it was before.
pub spec fn Seat.is_switched_as(self, before: Seat) -> Bool {
  @is_on == before.is_on
    and @is_evacuated == before.is_evacuated
    and (before.is_in_evacuation() or not @is_in_evacuation())
}

// Whether the seat has come a frame nearer to being level, with no jump in its speed.
pub spec fn Seat.is_leveling_from(self, before: Seat, drive: Drive) -> Bool {
  @frames_to_level(drive) <= max(before.frames_to_level(drive) - 1, 0)
    and @is_on_way_back_from(before, drive)
    and (@step.is_near(before.step, drive.max_speedup())
      or before.is_in_evacuation() and @step.is_near(before.step, drive.max_evacuation_speedup()))
}
