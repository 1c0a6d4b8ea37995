// A simulated row of cinema motion seats, each on three pistons.
//
// Call `Row.show` for each frame that the projector shows, and `Row.rest` for each frame's time in
// which it shows nothing new. After either, `Row.pistons` and `Row.compare` describe each seat.

pub module

must only panic explicitly

import ./core/comparison
import ./core/drive { Drive, shares_safely }
import ./core/film as films
import ./core/fixed
import ./core/lead { Lead }
import ./core/lookahead { Cue, Lookahead }
import ./core/pistons { level }
import ./core/rig as rigs
import ./core/seat { Seat, Tick, is_no_farther_out }
import ./core/strength as strengths
import ./core/washout { Parts, Washout }

pub type AxisScore = comparison.AxisScore
pub type Comparison = comparison.Comparison
pub type Film = films.Film
pub type FrameRate = films.FrameRate
pub type Motion = films.Motion
pub type Pistons = pistons.Pistons
pub type Rig = rigs.Rig
pub type Score = comparison.Score
pub type Tuning = washout.Tuning

// The settings' ranges. To test a number from outside, write `Travel.of(n)` or the like.
pub type RateTerm = films.RateTerm
pub type Travel = rigs.Travel
pub type Speed = rigs.Speed
pub type Span = rigs.Span
pub type ShoveMs = washout.ShoveMs
pub type SlowMs = washout.SlowMs
pub type Tilt = washout.Tilt
pub type TiltRate = washout.TiltRate
pub type Percent = strengths.Percent

// A frame that can't be played. Each case holds the frame's number.
pub type WrongFrame = not_in_film(Int) | already_passed(Int)

WrongFrame is Shown {
  fn text(self) -> Text {
    match self {
      :not_in_film(frame) => "the film has no frame {frame}"
      :already_passed(frame) => "the seats have already passed frame {frame}"
    }
  }
}

// One showing of a film. The filters run once for the whole row, and each seat follows them.
pub type Row {
  pub readonly film: Film,
  pub readonly rig: Rig,
  pub readonly tuning: Tuning,
  drive: Drive,
  washout: Washout,
  lookahead: Lookahead,
  lead: Lead,
  intended: Motion,
  // How many more rests in a row would still be a stall.
  stall_frames_left: Size,
  seats: List<Seat>,
  // The house limit.
  limit: Percent,
  // Every motion that the camera has given, from frame 0. It's only kept in proofs.
  track: ProofOnly<List<Motion>>,
}
  // No piston is ever past its travel.
  claim every seat in @seats { seat.pose.is_within(@rig.travel_mm * 1_000_000) }
  // No call moves a piston farther than its top speed allows in one frame.
  claim every pub method {
    @rig == old @rig
      and @film == old @film
      and @tuning == old @tuning
      and @drive == old @drive
      and are_near(@seats, old @seats, @drive.limits.step)
  }
  // Only showing a frame moves the film on. A pause or a switch never loses the row's place.
  claim every pub method except [show] {
    @next_frame() == (old self).next_frame() and identical(@lookahead, old @lookahead)
  }
  // Nothing but an evacuation shortens a seat's way to level.
  claim every pub method except [evacuate] {
    every seat in 0..@seat_count() {
      (old self).is_in_evacuation(seat) or not @is_in_evacuation(seat)
    }
  }
  claim @drive.limits.step * @film.rate.frames
    <= @rig.speed_mm_per_s * 1_000_000 * @film.rate.seconds
    < (@drive.limits.step + 1) * @film.rate.frames
  claim @drive == Drive(@rig, @film.rate)
  claim @drive.limits.travel == @rig.travel_mm * 1_000_000
  claim every seat in @seats { seat.is_sound(@drive) }
  // The lead has the washout's own tilt, whatever the gain has been.
  claim @lead.pose.is_within(@drive.limits.travel)
    and @lead.tilt == @full_pose(@lookahead.taken - 1).tilt
  // Nothing moves before the film starts.
  claim if @lookahead.taken == 0 {
    every seat in @seats { seat.is_idle() }
  }
  // No frame past the film's last is read or played.
  claim @lookahead.added <= @film.frame_count
  // The filter has taken each frame once, in order, and the ring has each one's own pose.
  claim @track.size == @lookahead.added
  claim @washout.rig == @rig and @washout == Washout(@rig, @tuning, @film.rate).after(@track)
  claim every frame in @lookahead.taken..@lookahead.added {
    @lookahead.cue(frame).camera == @track[frame]
      and @lookahead.cue(frame).pose == @full_pose(frame)
  }
  claim @lookahead.last_pose() == @full_pose(@track.size - 1)
  // Only a movement that's too big is reduced, and dropped frames make no difference to that.
  claim if every frame in 0..@track.size {
    @drive.can_play(@full_pose(frame - 1).whole(), @full_pose(frame).whole())
  } {
    @lookahead.is_at_full_size() and @lead.pose == @full_pose(@lookahead.taken - 1).whole()
  }
  claim @lookahead.is_for(@drive)
  // At any frame rate, the ring holds the next half second, or all that's left of the film.
  claim 2 * @lookahead.depth * @film.rate.seconds >= @film.rate.frames
  claim @lookahead.is_topped_up() or @lookahead.added == @film.frame_count

// The seats start level and switched on, and are numbered from 0.
pub fn Row.new(film: Film, seat_count: Size, rig: Rig = Rig {}, tuning: Tuning = Tuning {}) -> Row {
  claim every seat in 0..seat_count { not result.is_in_evacuation(seat) }

  Row {
    film,
    rig,
    tuning,
    drive: Drive(rig, film.rate),
    washout: Washout(rig, tuning, film.rate),
    lookahead: Lookahead(film.rate),
    lead: Lead {},
    intended: Motion {},
    stall_frames_left: 0,
    seats: List.filled(seat_count, Seat()),
    limit: 100,
    track: proof_only([]),
  }
}

// Moves the seats for the frame that's now on the screen, counting from 0. If frames were dropped,
// or this is a start partway through, the filters run through them. The seats carry on from where
// they are with this frame's motion, and close their gap from the film in the time of a switch-on.
// If further drops keep widening it, they're nudged back.
//
// `camera` returns a frame's motion. It's asked for each frame once, in order, and at most half a
// second ahead.
pub fn Row.show(edit self, frame: Int, camera: fn(Size) -> Motion) fails WrongFrame {
  claim succeeds == ((old self).next_frame() <= frame < @film.frame_count)
  claim if succeeds { @next_frame() == frame + 1 } else { identical(self, old self) }
  claim if succeeds and (old self).is_reading(camera) {
    @is_reading(camera) and @intended == camera(frame)
  }

  // The lead makes for this frame's tilt, and for its sudden motion at one gain.
  claim if succeeds { @has_played_latest() }

  // A seat that's playing makes for its share of the lead's pose, unless it now has a gap to close.
  claim if succeeds and frame == (old self).next_frame() {
    @lead.previous == old @lead.pose and are_chasing(@seats, old @seats, @lead.pose, @limit, @drive)
  }

  // A seat that has settled stays at exactly its share. No limit can hold it back.
  claim if succeeds and frame == (old self).next_frame() {
    every seat in 0..@seat_count() {
      percent = min(@strength(seat), @house_limit())
      if (old self).is_settled_at(seat, percent) { @is_settled_at(seat, percent) }
    }
  }

  claim if succeeds { are_easing(@seats, old @seats, @limit, @drive) }
  claim if succeeds { are_as_faded_in(@seats, old @seats) }
  claim if succeeds {
    every rests: Size {
      @can_stall_for(rests) == (2 * rests * @film.rate.seconds <= @film.rate.frames)
    }
  }

  claim if succeeds { are_leveling(@seats, old @seats, @drive, is_resting: false) }

  if not 0 <= frame < @film.frame_count { fail :not_in_film(frame) }
  if frame < @next_frame() { fail :already_passed(frame) }

  dropped = frame - @next_frame()
  @play_next(camera)
  while @lookahead.taken <= frame {
    invariant @lookahead.taken <= frame + 1 and @has_played_latest()
    invariant dropped > 0 or @lookahead.taken == frame + 1 and @lead.previous == old @lead.pose
    invariant if (old self).is_reading(camera) { @is_reading(camera) }
    decreases frame + 1 - @lookahead.taken

    @play_next(camera)
  }

  prove every percent in 0..=100 {
    @drive.is_safe_move(@lead.previous.at_percent(percent), @lead.pose.at_percent(percent))
  } by {
    shares_safely(@drive, @lead.previous, @lead.pose, percent)
  }

  @stall_frames_left = @film.rate.frames / (2 * @film.rate.seconds)
  tick: Tick = if dropped > 0 { :frame_after_drop(@lead) } else { :frame(@lead) }
  advance_all(edit @seats, tick, dropped, @limit, @drive)
}

// Moves the lead through the next frame, whether it's shown or dropped.
fn Row.play_next(edit self, camera: fn(Size) -> Motion) {
  require @lookahead.taken < @film.frame_count

  claim @lookahead.taken == old @lookahead.taken + 1
  claim @has_played_latest() and @lead.previous == old @lead.pose
  claim if (old self).is_reading(camera) { @is_reading(camera) }

  while @lookahead.has_room() and @lookahead.added < @film.frame_count {
    invariant if (old self).is_reading(camera) { @is_reading(camera) }
    decreases @film.frame_count - @lookahead.added

    @add_frame(camera(@lookahead.added))
  }

  // In a film that fits, the gain is whole, and the lead reaches each pose.
  spec frame = @lookahead.taken
  spec is_playable = every n in 0..@track.size {
    @drive.can_play(@full_pose(n - 1).whole(), @full_pose(n).whole())
  }

  prove if is_playable { @drive.can_play(@lead.pose, @full_pose(frame).whole()) }
  cue = @lookahead.pop()
  prove if is_playable { cue.pose.whole() == @full_pose(frame).whole() }
  prove if is_playable { @drive.is_safe_move(@lead.pose, cue.pose.whole()) }
  @intended = cue.camera
  @lead.advance(cue.pose, @drive)
}

fn Row.add_frame(edit self, motion: Motion) {
  require @lookahead.has_room() and @lookahead.added < @film.frame_count

  claim @lookahead.added == old @lookahead.added + 1
  claim @track == old @track + [motion]

  @lookahead.push(Cue { camera: motion, pose: @washout.next(motion) }, @drive)
  @track = proof_only(@track + [motion])
}

// Lets one frame's time pass while the film is paused or over. The seats glide toward level. If
// the film resumes within half a second they carry on as after dropped frames, and if later they
// fade back in.
pub fn Row.rest(edit self) {
  claim are_leveling(@seats, old @seats, @drive, is_resting: true)
  claim if @next_frame() > 0 { are_easing(@seats, old @seats, @limit, @drive) }
  claim if (old self).can_stall_for(1) { are_as_faded_in(@seats, old @seats) }
  claim every rests: Size {
    if (old self).can_stall_for(rests + 1) { @can_stall_for(rests) }
  }

  // Before the film, the seats are level already, and a glide would only mute its opening.
  if @next_frame() == 0 { return }
  @intended = Motion {}
  if @stall_frames_left > 0 {
    @stall_frames_left -= 1
    advance_all(edit @seats, :stall, 0, @limit, @drive)
  } else {
    advance_all(edit @seats, :pause, 0, @limit, @drive)
  }
}

fn advance_all(edit seats: [Seat], tick: Tick, dropped: Size, house_limit: Percent, drive: Drive) {
  proved require every seat in seats { seat.is_sound(drive) }
  proved require if tick is :frame(lead) { lead.pose.is_within(drive.limits.travel) }

  claim every seat in seats { seat.is_sound(drive) }
  claim are_near(seats, old seats, drive.limits.step)
  claim are_leveling(seats, old seats, drive, is_resting: tick.is_rest())
  claim are_easing(seats, old seats, house_limit, drive)
  claim if tick is not :pause { are_as_faded_in(seats, old seats) }
  claim if tick is :frame(lead) { are_chasing(seats, old seats, lead.pose, house_limit, drive) }

  for edit seat in seats { seat.play(tick, dropped, house_limit, drive) }
}

// From the next frame, this seat glides to level and stays there.
pub fn Row.switch_off(edit self, seat: Size) {
  require seat < @seat_count()

  claim every other in 0..@seat_count() {
    @is_on(other) == (other != seat and (old self).is_on(other))
  }

  claim @differs_only_in_switches(old self)

  @seats[seat].switch_off()
}

// From the next frame, this seat glides back into the film. One that's braking close to the end of
// its travel waits until it has room.
pub fn Row.switch_on(edit self, seat: Size) {
  require seat < @seat_count()

  claim every other in 0..@seat_count() {
    @is_on(other) == (other == seat or (old self).is_on(other))
  }

  claim @differs_only_in_switches(old self)

  @seats[seat].switch_on()
}

// Switches every seat off. From the next frame each glides to level in a second, unless it would
// have been level sooner. One whose pistons are too slow for that takes as long as they need.
pub fn Row.evacuate(edit self) {
  claim every seat in 0..@seat_count() { not @is_on(seat) }
  claim @differs_only_in_evacuation(old self)

  for edit seat in @seats { seat.evacuate() }
}

pub fn Row.is_on(self, seat: Size) -> Bool {
  require seat < @seat_count()

  @seats[seat].is_on()
}

// Sets how much of the full ride this seat plays. From the next frame, it eases to that in the time
// of a switch-on. A seat that has yet to start the film, or to fade back in, goes straight to it.
pub fn Row.set_strength(edit self, seat: Size, percent: Percent) {
  require seat < @seat_count()

  claim every other in 0..@seat_count() {
    @strength(other) == if other == seat { percent } else { (old self).strength(other) }
  }

  claim @differs_only_in_strengths(old self)

  @seats[seat].strength.setting = percent
}

// The seat's own setting, whatever the house limit is.
pub fn Row.strength(self, seat: Size) -> Percent {
  require seat < @seat_count()

  @seats[seat].strength.setting
}

// Each seat plays at the lower of its own strength and this limit, and eases to that in the same
// way.
pub fn Row.set_house_limit(edit self, percent: Percent) {
  claim @house_limit() == percent and identical(self, Row { ..old self, limit: percent })

  @limit = percent
}

pub fn Row.house_limit(self) -> Percent { @limit }

pub fn Row.seat_count(self) -> Size { @seats.size }

// The frame after the last one shown. It's the film's frame count once the film is over.
pub fn Row.next_frame(self) -> Size { @lookahead.taken }

// A seat's piston heights, in nanometers above center.
pub fn Row.pistons(self, seat: Size) -> Pistons {
  require seat < @seat_count()

  @seats[seat].pose
}

// The latest frame's motion, beside what this seat's rider felt from the pistons' real movement.
pub fn Row.compare(self, seat: Size) -> Comparison {
  require seat < @seat_count()

  Comparison { intended: @intended, felt: @seats[seat].felt(@rig, @film.rate) }
}

// How much of their full size the last frame's shoves and lift were played at. It's under 100
// around a movement that's too big or too fast for what the tilt leaves of the pistons.
pub fn Row.gain_percent(self) -> Int { fixed.scale(100, @lookahead.gain) }

// Whether every seat is level, centered and still.
pub fn Row.is_parked(self) -> Bool {
  @seats.all(seat => seat.pose == level and seat.step == level)
}

// The claims above and in proved.stet are written in these terms, which are never compiled.

spec fn are_near(now: [Seat], before: [Seat], limit: Int) -> Bool {
  now.size == before.size and every i, seat in now { seat.pose.is_near(before[i].pose, limit) }
}

// Whether each seat that's off or resting has come smoothly a frame nearer to being level.
spec fn are_leveling(now: [Seat], before: [Seat], drive: Drive, is_resting: Bool) -> Bool {
  now.size == before.size and every i, seat in now {
    seat.is_switched_as(before[i])
      and seat.step == seat.pose.minus(before[i].pose)
      and if is_resting or not seat.is_on() { seat.is_leveling_from(before[i], drive) }
  }
}

// Whether each seat that was playing the film at a steady strength still is, and has gone as far
// toward its share of `full` as it may.
spec fn are_chasing(
  now: [Seat],
  before: [Seat],
  full: Pistons,
  house_limit: Percent,
  drive: Drive,
) -> Bool {
  now.size == before.size and every i, seat in now {
    if before[i].is_playing_steadily(house_limit, drive) {
      goal = full.at_percent(min(before[i].strength.setting, house_limit))
      seat.is_playing_steadily(house_limit, drive)
        and drive.is_chase(before[i].pose, goal, seat.pose)
    }
  }
}

// Whether each seat's strength has moved on toward what it should play at.
spec fn are_easing(now: [Seat], before: [Seat], house_limit: Percent, drive: Drive) -> Bool {
  now.size == before.size and every i, seat in now {
    seat.strength.is_after(before[i].strength, house_limit, drive)
  }
}

// Whether no seat that's on has had a fade-in started or set back.
spec fn are_as_faded_in(now: [Seat], before: [Seat]) -> Bool {
  now.size == before.size and every i, seat in now {
    if seat.is_on() { seat.is_as_faded_in(before[i]) }
  }
}

spec fn Row.differs_only_in_switches(self, before: Row) -> Bool {
  identical(self, Row { ..before, seats: @seats })
    and @seats.size == before.seats.size
    and every i, seat in @seats { seat == before.seats[i].switched(seat.is_on()) }
}

spec fn Row.differs_only_in_evacuation(self, before: Row) -> Bool {
  identical(self, Row { ..before, seats: @seats })
    and @seats.size == before.seats.size
    and every i, seat in @seats { seat == before.seats[i].evacuated() }
}

spec fn Row.differs_only_in_strengths(self, before: Row) -> Bool {
  identical(self, Row { ..before, seats: @seats })
    and @seats.size == before.seats.size
    and every i, seat in @seats { seat == before.seats[i].set_to(seat.strength.setting) }
}

// Whether `camera` agrees with every frame that has been read so far.
pub spec fn Row.is_reading(self, camera: fn(Size) -> Motion) -> Bool {
  every frame, motion in @track { motion == camera(frame) }
}

// The washout's pose for a frame that has been read, before any gain.
spec fn Row.full_pose(self, frame: Int) -> Parts {
  Washout(@rig, @tuning, @film.rate).pose_for(@track, frame)
}

spec fn Row.played_pose(self, frame: Int) -> Pistons { @full_pose(frame).at_gain(@gain()) }

pub spec fn Row.motions_read(self) -> [Motion] { @track }

// The gain for the last frame shown, where 2³⁰ is full size.
pub spec fn Row.gain(self) -> Int { @lookahead.gain }

pub spec fn Row.is_playing(self, seat: Size) -> Bool { @is_playing_at(seat, 100) }

// Whether a seat is on and at this strength, with no fade-in, gap or change ahead of it.
pub spec fn Row.is_playing_at(self, seat: Size, percent: Int) -> Bool {
  seat < @seats.size
    and @seats[seat].is_playing_steadily(@limit, @drive)
    and percent == min(@strength(seat), @house_limit())
}

// Whether such a seat is also exactly at its share of the lead's pose.
pub spec fn Row.is_settled_at(self, seat: Size, percent: Int) -> Bool {
  @is_playing_at(seat, percent) and @pistons(seat) == @lead.pose.at_percent(percent)
}

pub spec fn Row.lead_pose(self) -> Pistons { @lead.pose }

// Whether the lead's latest move made for `goal`, and took the step between these two tilts first.
pub spec fn Row.has_played(self, goal: Pistons, tilt_before: Pistons, tilt: Pistons) -> Bool {
  @lead.has_played(goal, tilt_before, tilt, @drive)
}

// Whether a seat is on and has no fade-in ahead of it, whatever its own strength is.
pub spec fn Row.is_faded_in(self, seat: Size) -> Bool {
  seat < @seats.size and @seats[seat].is_on() and @seats[seat].fade_left() == 0
}

// Whether this many more rests would still be a stall.
pub spec fn Row.can_stall_for(self, rests: Int) -> Bool { rests <= @stall_frames_left }

// Whether the intended motion and the lead's move are those of the frame that was taken last.
spec fn Row.has_played_latest(self) -> Bool {
  frame = @lookahead.taken - 1
  0 <= frame < @track.size
    and @intended == @track[frame]
    and @has_played(@played_pose(frame), @full_pose(frame - 1).tilt, @full_pose(frame).tilt)
}

// Whether a seat has been evacuated, and is still off or has yet to rejoin the film.
pub spec fn Row.is_in_evacuation(self, seat: Size) -> Bool {
  seat < @seats.size and @seats[seat].is_in_evacuation()
}

// Whether a switch-off would take a seat the same way to level in this row and in `other`.
pub spec fn Row.has_way_back_of(self, other: Row, seat: Size) -> Bool {
  @drive == other.drive
    and seat < @seats.size
    and seat < other.seats.size
    and @seats[seat].has_way_back_of(other.seats[seat], @drive)
}

// Whether a seat is a frame farther along that way than in `before`.
pub spec fn Row.is_on_way_back_from(self, before: Row, seat: Size) -> Bool {
  @drive == before.drive
    and seat < @seats.size
    and seat < before.seats.size
    and @seats[seat].is_on_way_back_from(before.seats[seat], @drive)
}

internal proof fn is_no_farther_out_than(row: Row, calm: Row, seat: Size) {
  require row.has_way_back_of(calm, seat) and not calm.is_in_evacuation(seat)

  claim row.pistons(seat).is_between(level, calm.pistons(seat))

  is_no_farther_out(row.seats[seat], calm.seats[seat], row.drive)
}

// Whether a seat that stays off or resting will be level within this many frames.
pub spec fn Row.can_level_in(self, seat: Int, frames: Int) -> Bool {
  0 <= seat < @seats.size and @seats[seat].frames_to_level(@drive) <= max(frames, 0)
}

// These were the first names of two terms above. They stay so that callers' claims still build.
pub spec fn Row.is_at_full_strength(self, seat: Size) -> Bool { @is_faded_in(seat) }

pub spec fn Row.is_hurried(self, seat: Size) -> Bool { @is_in_evacuation(seat) }
