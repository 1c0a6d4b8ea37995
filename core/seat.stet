// One seat. Every piston movement is made here, within what its drive allows.
//
// A seat has a switch, which is what it has been told, and a state, which is what it's doing. Only
// a tick changes the state. If the seat is off or the film is paused, any state leads to
// `leveling`. Otherwise the state on the left leads to the one under the tick:
//
//                   a frame                   a frame after a drop      a stall
//     playing       playing                   closing_gap               stalled
//     fading_in     playing, once it's over   closing_gap               stalled
//     closing_gap   playing, once it's over   closing_gap               stalled
//     stalled       closing_gap, given room   closing_gap, given room   stalled
//     leveling      fading_in, given room     fading_in, given room     leveling
//
// A seat that's braking close to the end of its travel has no room yet, and carries on as it was.

part proofs/seat

import ./drive { Drive, GlideFrames }
import ./film { FrameRate, Motion }
import ./gap { Gap }
import ./glide { Glide, shortcut_is_never_behind }
import ./lead { Lead }
import ./pistons { Pistons, level }
import ./rig { Limits, Pose, Rig, Step }
import ./shortcut { Shortcut }
import ./strength { Percent, Strength }

// What the projector does in one frame's time. A rest starts as a stall, and becomes a pause.
pub type Tick = frame(Lead) | frame_after_drop(Lead) | stall | pause

pub inline fn Tick.is_rest(self) -> Bool { self is :stall | :pause }

// An evacuated seat is off too, and its glide to level takes a shortcut.
type Switch = on | off | evacuated

type State =
  // It's following the film, with nothing to make up.
  | playing
  // It's on a glide into the film.
  | fading_in(Glide)
  // It's following the film from a distance, which shrinks. Any fade-in goes on meanwhile.
  | closing_gap(Gap, Glide)
  // It's on a glide to level, but keeps its gap and the frames that its fade-in had left.
  | stalled(Glide, Gap, GlideFrames)
  // It's on a glide to level, or has finished one. It'll have to fade in.
  | leveling(Glide)

pub type Seat {
  switch: Switch = :on,
  state: State = :playing,
  pub strength: Strength = Strength(),
  pub readonly pose: Pose = level,
  pub readonly step: Step = level,
  previous_step: Step = level,
}

pub fn Seat.new() -> Seat { Seat {} }

pub inline fn Seat.is_on(self) -> Bool { @switch is :on }

pub fn Seat.switch_on(edit self) { @switch = :on }

pub fn Seat.switch_off(edit self) {
  if @is_on() { @switch = :off }
}

pub fn Seat.evacuate(edit self) { @switch = :evacuated }

// This frame's step less the last one's.
inline fn Seat.speedup(self) -> Pistons { @step.minus(@previous_step) }

pub fn Seat.felt(self, rig: Rig, rate: FrameRate) -> Motion {
  proved require @is_within(rig.limits(rate))

  rig.felt(rate, @pose, @speedup())
}

// Moves for one frame, with the film at this seat's own strength.
pub inline fn Seat.play(edit self, tick: Tick, dropped: Size, house_limit: Percent, drive: Drive) {
  proved require @is_sound(drive)

  claim @is_sound(drive) and @is_after(old self, tick, house_limit, drive)

  if @strength.is_full(house_limit) { return @advance(tick, drive) }
  @play_weaker(tick, dropped, house_limit, drive)
}

// This is kept out of the row's loop, where it would slow the seats that play in full.
fn Seat.play_weaker(edit self, tick: Tick, dropped: Size, house_limit: Percent, drive: Drive) {
  proved require @is_sound(drive)

  claim @is_sound(drive) and @is_after(old self, tick, house_limit, drive)

  if @state is :leveling(_) { @strength.leave() }
  @strength.skip(dropped, drive)
  is_new_change = @strength.advance(house_limit, drive)

  // A change opens a gap, as a drop does. It stays empty unless a limit holds the seat back, and
  // then the seat makes that up gently.
  own_tick: Tick = match tick {
    :frame(lead) if not is_new_change => :frame(@strength.applied_to(lead, drive))
    :frame(lead) | :frame_after_drop(lead) => :frame_after_drop(@strength.applied_to(lead, drive))
    :stall | :pause => tick
  }

  @advance(own_tick, drive)
}

// Moves for one frame: with the film if it's playing and the seat is on, or else back to level.
inline fn Seat.advance(edit self, tick: Tick, drive: Drive) {
  proved require @is_sound(drive)

  claim @has_moved_from(old self, drive)

  // A seat that's playing the film departs from it only by reducing all three pistons together.
  claim if (old self).is_playing() and tick is :frame(lead) {
    @is_playing() and drive.is_chase(old @pose, lead.pose.shrunk_to(drive.limits.travel), @pose)
  }

  // A drop or a stall never starts a fade, or sets one back.
  claim if @is_on() and tick is not :pause { @is_as_faded_in(old self) }

  // A gap only ends with the seat exactly in step.
  claim if (old self).is_closing_gap() and @is_playing() {
    if tick is :frame(lead) | :frame_after_drop(lead) { @pose == lead.pose }
  }

  // One that's off or resting comes smoothly a frame nearer to being level, and then stays there.
  claim if not @is_on() or tick.is_rest() { @is_leveling_from(old self, drive) }

  match tick {
    :frame(lead) if @is_on() => @follow(lead, drive)
    :frame_after_drop(lead) if @is_on() => @rejoin(lead, drive)
    :stall if @is_on() => @stall(drive)
    else => @leave(drive)
  }
}

// Plays a frame that comes straight after the last one.
inline fn Seat.follow(edit self, lead: Lead, drive: Drive) {
  proved require @is_sound(drive)

  match @state {
    // Nearly always, a seat is playing and can go straight to the lead's pose.
    :playing if drive.allows(@pose, lead.pose) => @move_to(lead.pose)
    :playing | :fading_in(_) | :closing_gap(_, _) => @move_with(lead, drive)
    :stalled(_, _, _) | :leveling(_) => @rejoin(lead, drive)
  }
}

// Plays a frame that doesn't lead on from where the seat is, since the film has jumped or the seat
// has left it. Coming back starts its braking over, which makes that longer, so it needs room.
inline fn Seat.rejoin(edit self, lead: Lead, drive: Drive) {
  proved require @is_sound(drive)

  claim @has_moved_from(old self, drive)
  claim if (old self).is_closing_gap() and @state is :playing { @pose == lead.pose }

  // A seat that has to wait carries on toward level, and one that doesn't picks its fade-in up.
  claim if not @is_following() { @is_on_way_back_from(old self, drive) }
  claim if (old self).fade_left() is some(frames) {
    @fade_left() == if @is_following() { max(frames - 1, 0) } else { frames }
  }

  match @state {
    :playing => @state = :closing_gap(Gap(), Glide.from_level(0))
    :fading_in(fade) => @state = :closing_gap(Gap(), fade)
    :closing_gap(_, _) => {}
    :stalled(_, gap, fade_left) => {
      // With no fade left, this frame's own motion may slow the seat enough.
      has_room = drive.has_room_to_brake(@pose, @step)
        or fade_left == 0 and drive.has_room_to_brake(@pose, @step.plus(lead.speedup()))
      if has_room { @state = :closing_gap(gap, Glide.from_level(fade_left)) }
    }
    :leveling(_) => {
      // A fade waits for twice the room that its braking needs.
      has_room = drive.has_room_to_brake(@pose, @step.plus(@step))
      if has_room { @state = :fading_in(Glide(@pose, @step, drive)) }
    }
  }

  if edit @state is :closing_gap(gap, fade) {
    open_gap(edit gap, edit fade, @pose, @step, lead, drive)
  }

  @move_with(lead, drive)
}

// Starts or carries on the way to level, and keeps what the seat needs to pick the film up again.
inline fn Seat.stall(edit self, drive: Drive) {
  proved require @is_sound(drive) and @is_on()

  claim @has_moved_from(old self, drive) and @fade_left() == (old self).fade_left()
  claim @is_leveling_from(old self, drive)

  var glide = @glide_to_level(drive)
  @move_to(glide.next_to_level(@pose, @step, drive))
  @state = match @state {
    :playing => :stalled(glide, Gap(), 0)
    :fading_in(fade) => :stalled(glide, Gap(), fade.frames_left)
    :closing_gap(gap, fade) => :stalled(glide, gap, fade.frames_left)
    :stalled(_, gap, fade_left) => :stalled(glide, gap, fade_left)
    :leveling(_) => :leveling(glide)
  }
}

// Starts or carries on the way to level, and keeps nothing of the film. Seats that are off are
// quicker if this isn't inline.
fn Seat.leave(edit self, drive: Drive) {
  proved require @is_sound(drive)

  claim @has_moved_from(old self, drive) and @is_leveling_from(old self, drive)
  claim not @is_following()

  var glide = @glide_to_level(drive)
  if @switch is :evacuated { glide.take_shortcut(drive) }
  @move_to(glide.next_to_level(@pose, @step, drive))
  @state = :leveling(glide)
}

// The glide to level that the seat is on, or else a new one.
inline fn Seat.glide_to_level(self, drive: Drive) -> Glide {
  match @state {
    :playing | :fading_in(_) | :closing_gap(_, _) => Glide(@pose, @step, drive)
    :stalled(glide, _, _) | :leveling(glide) => glide
  }
}

// Moves for a frame of the film, as the seat's state calls for. That may end a fade-in or a gap.
inline fn Seat.move_with(edit self, lead: Lead, drive: Drive) {
  proved require @is_within(drive.limits) and @has_sound_state(drive)

  claim @has_moved_from(old self, drive) and @is_following() == (old self).is_following()
  claim if not @is_following() { @is_on_way_back_from(old self, drive) }
  claim if (old self).fade_left() is some(frames) {
    @fade_left() == if @is_following() { max(frames - 1, 0) } else { frames }
  }

  claim if (old self).is_closing_gap() and @state is :playing { @pose == lead.pose }
  claim if old @state is :playing {
    @state is :playing
      and drive.is_chase(old @pose, lead.pose.shrunk_to(drive.limits.travel), @pose)
  }

  next = match edit @state {
    :playing => drive.next_pose(@pose, lead.pose)
    :fading_in(fade) => {
      wanted = fade.next(lead.pose, drive)
      if fade.frames_left == 0 { @state = :playing }
      drive.next_pose(@pose, wanted)
    }
    :closing_gap(gap, fade) => {
      nearer = close_gap(edit gap, edit fade, @pose, @step, lead, drive)
      if not gap.is_open() { @state = :playing }
      nearer
    }
    :stalled(glide, _, _) | :leveling(glide) => glide.next_to_level(@pose, @step, drive)
  }

  @move_to(next)
}

inline fn Seat.move_to(edit self, next: Pose) {
  @previous_step = @step
  @step = next.minus(@pose)
  @pose = next
}

// The film has jumped, and a seat will carry on from `pose`, at the speed that it has. If it's
// fading in, the fade goes on, and the gap takes over its braking.
fn open_gap(edit gap: Gap, edit fade: Glide, pose: Pose, step: Step, lead: Lead, drive: Drive) {
  proved require fade.is_sound_fade(drive)

  claim fade.is_sound_fade(drive) and fade == (old fade).without_braking()
  claim gap.is_open() and gap.outlasts(fade.frames_left, drive)

  fade.stop_braking()
  previous = fade.blend(lead.previous, drive)
  earlier = fade.blend(lead.earlier, drive, frames_ago: 1)
  gap.open(pose.minus(previous), step.minus(previous.minus(earlier)), lead, drive)
}

// Where a frame takes a seat that's closing a gap, and that took `step` to reach `pose`.
fn close_gap(
  edit gap: Gap,
  edit fade: Glide,
  pose: Pose,
  step: Step,
  lead: Lead,
  drive: Drive,
) -> Pose {
  proved require gap.is_open() and fade.is_sound_fade(drive)
  proved require gap.outlasts(fade.frames_left, drive)
  proved require pose.is_within(drive.limits.travel)

  claim result.is_within(drive.limits.travel) and drive.is_safe_move(pose, result)
  claim fade.is_sound_fade(drive) and fade.frames_left == max(old fade.frames_left - 1, 0)
  claim gap.outlasts(fade.frames_left, drive)
  claim if not gap.is_open() { result == lead.pose }

  size = pose.minus(fade.blend(lead.previous, drive))
  course = fade.next(lead.pose, drive)
  if gap.is_overdue(drive) { return gap.catch_up(pose, step, lead, drive) }

  speedup = course.plus(size).minus(pose).minus(step)
  wanted = course.plus(gap.next(size, speedup, lead, drive))
  if drive.allows(pose, wanted) { return wanted }

  // The gain has made room for the film, but not for the gap.
  gap.give_way(pose, step, wanted, course, lead.sudden_step().scaled(fade.done(drive)), drive)
}

// The claims about a seat are written in these terms, which are never compiled.

pub spec fn Seat.is_within(self, limits: Limits) -> Bool {
  @pose.is_within(limits.travel)
    and @step.is_within(limits.step)
    and @previous_step.is_within(limits.step)
}

// What's true of a seat after every frame. One that's following the film has room to brake.
pub spec fn Seat.is_sound(self, drive: Drive) -> Bool {
  @is_within(drive.limits)
    and @has_sound_state(drive)
    and if @is_following() { drive.can_brake(@pose, @step) }
}

spec fn Seat.is_following(self) -> Bool { @state is :playing | :fading_in(_) | :closing_gap(_, _) }

spec fn Seat.has_sound_state(self, drive: Drive) -> Bool {
  match @state {
    :playing => true
    :fading_in(fade) => fade.is_sound_fade(drive) and fade.frames_left > 0
    :closing_gap(gap, fade) =>
      fade.is_sound_fade(drive) and gap.is_open() and gap.outlasts(fade.frames_left, drive)
    :stalled(glide, _, fade_left) => glide.is_sound(drive)
      and glide.has_led_to(@pose, @step, drive)
      and fade_left <= drive.glide_frames
    :leveling(glide) => glide.is_sound(drive) and glide.has_led_to(@pose, @step, drive)
  }
}

// Whether the seat has made one move since `before`, within its limits.
spec fn Seat.has_moved_from(self, before: Seat, drive: Drive) -> Bool {
  @is_sound(drive)
    and @pose.is_near(before.pose, drive.limits.step)
    and @step == @pose.minus(before.pose)
    and @is_switched_as(before)
}

// Whether no fade-in has been started or set back since `before`.
pub spec fn Seat.is_as_faded_in(self, before: Seat) -> Bool {
  if before.fade_left() is some(frames) { @fade_left() is some(left) and 0 <= left <= frames }
}

// Whether a frame's time has passed since `before`, and has kept each of `advance`'s claims at the
// seat's own strength.
spec fn Seat.is_after(self, before: Seat, tick: Tick, house_limit: Percent, drive: Drive) -> Bool {
  percent = before.strength.wanted(house_limit)
  @pose.is_near(before.pose, drive.limits.step)
    and @step == @pose.minus(before.pose)
    and @is_switched_as(before)
    and @strength.is_after(before.strength, house_limit, drive)
    and (if before.is_playing_steadily(house_limit, drive) and tick is :frame(lead) {
      @is_playing_steadily(house_limit, drive)
        and drive.is_chase(
          before.pose,
          lead.pose.at_percent(percent).shrunk_to(drive.limits.travel),
          @pose,
        )
    })
    and (if @is_on() and tick is not :pause { @is_as_faded_in(before) })
    and (if before.is_closing_gap() and @is_playing_steadily(house_limit, drive) {
      if tick is :frame(lead) | :frame_after_drop(lead) { @pose == lead.pose.at_percent(percent) }
    })
    and (if not @is_on() or tick.is_rest() { @is_leveling_from(before, drive) })
}

// Whether the seat is on, and has finished joining the film and closing any gap.
pub spec fn Seat.is_playing(self) -> Bool { @is_on() and @state is :playing }

// Whether the seat is playing, with no change of strength under way or about to start.
pub spec fn Seat.is_playing_steadily(self, house_limit: Percent, drive: Drive) -> Bool {
  @is_playing() and @strength.is_steady(house_limit, drive)
}

pub spec fn Seat.is_closing_gap(self) -> Bool { @state is :closing_gap(_, _) }

// How many frames of the film the seat needs to finish fading in, unless it has to start over.
pub spec fn Seat.fade_left(self) -> Int? {
  match @state {
    :playing => 0
    :fading_in(fade) | :closing_gap(_, fade) => fade.frames_left
    :stalled(_, _, fade_left) => fade_left
    :leveling(_) => none
  }
}

pub spec fn Seat.set_to(self, setting: Percent) -> Seat {
  var seat = self
  seat.strength.setting = setting
  seat
}

pub spec fn Seat.switched(self, is_on: Bool) -> Seat {
  Seat {
    ..self,
    switch: if is_on { :on } else if @switch is :evacuated { :evacuated } else { :off },
  }
}

pub spec fn Seat.evacuated(self) -> Seat { Seat { ..self, switch: :evacuated } }

// An evacuation lasts while the seat is still off, or is still on the shortcut that it was given.
pub spec fn Seat.is_in_evacuation(self) -> Bool { @switch is :evacuated or @shortcut() is not none }

spec fn Seat.shortcut(self) -> Shortcut? {
  match @state {
    :playing | :fading_in(_) | :closing_gap(_, _) => none
    :stalled(glide, _, _) | :leveling(glide) => glide.shortcut
  }
}

// Whether the seat's switch is as it was, and it's only in an evacuation if it was before.
pub spec fn Seat.is_switched_as(self, before: Seat) -> Bool {
  @switch == before.switch and (before.is_in_evacuation() or not @is_in_evacuation())
}

// Whether the seat is level, with no speed left to lose.
pub spec fn Seat.is_idle(self) -> Bool {
  @pose == level and @step == level and match @state {
    :playing | :fading_in(_) | :closing_gap(_, _) => true
    :stalled(glide, _, _) | :leveling(glide) => glide.is_idle()
  }
}

// The most frames that the seat needs to become level, if it's off or resting from now on.
pub spec fn Seat.frames_to_level(self, drive: Drive) -> Int {
  if @is_idle() { return 0 }
  frames = @glide_to_level(drive).frames_to_level()
  if @switch is :evacuated { min(frames, drive.longest_evacuation()) } else { frames }
}

// The glide that a switch-off would give the seat, or has given it, with no shortcut.
spec fn Seat.way_back(self, drive: Drive) -> Glide { @glide_to_level(drive).without_shortcut() }

pub spec fn Seat.is_on_way_back_from(self, before: Seat, drive: Drive) -> Bool {
  @way_back(drive).is_after(before.way_back(drive), drive)
}

pub spec fn Seat.has_way_back_of(self, other: Seat, drive: Drive) -> Bool {
  @way_back(drive) == other.way_back(drive)
}

// Whether the seat has come a frame nearer to being level, with no jump in its speed.
pub spec fn Seat.is_leveling_from(self, before: Seat, drive: Drive) -> Bool {
  @frames_to_level(drive) <= max(before.frames_to_level(drive) - 1, 0)
    and @is_on_way_back_from(before, drive)
    and (@step.is_near(before.step, drive.max_speedup())
      or before.is_in_evacuation() and @step.is_near(before.step, drive.max_evacuation_speedup()))
}
