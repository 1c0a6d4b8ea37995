// A seat whose showing is interrupted, beside one that's shown every frame.

import seats { Pistons }
import ./ride { Action, Ride }

// What a projector may do without pausing the film.
pub type Projection = Action where it is :play(_) | :drop(_) | :stall(_)

// `widest` and `fastest` are the most that the two have differed in height and in step, at the
// moment of an interruption. `worst_jolt` is the most that their speedups have differed, and
// `worst_excess` the most that the interrupted seat's was the greater by. `roughest` is the plain
// seat's greatest speedup, or the one that would brake it in a fifth of a second.
pub data Pair {
  seat: Ride,
  plain: Ride,
  widest: Int = 0,
  fastest: Int = 0,
  worst_jolt: Int = 0,
  worst_excess: Int = 0,
  roughest: Int = 0,
}

pub fn Pair.new(ride: Ride) -> Pair { Pair { seat: ride, plain: ride } }

pub fn Pair.gap(self) -> Pistons { @seat.pose().minus(@plain.pose()) }

pub fn Pair.play(edit self, frames: Int) {
  for _ in 0..frames {
    frame = @plain.row.next_frame()
    @plain.tick(frame)
    @seat.tick(frame)
    @worst_jolt = max(@worst_jolt, @seat.speedup.minus(@plain.speedup).reach())
    @worst_excess = max(@worst_excess, @seat.speedup.reach() - @plain.speedup.reach())
    braking = @plain.step.reach() / @plain.row.film.rate.frames_in(200ms)
    @roughest = max(@roughest, max(@plain.speedup.reach(), braking))
  }
}

// The frame after a drop waits for the next `play`, so drops and stalls in a row are one
// interruption.
pub fn Pair.act(edit self, action: Projection) {
  match action {
    :play(frames) => return @play(frames)
    :drop(frames) => @plain.play(frames)
    else => @seat.act(action)
  }

  @widest = max(@widest, @gap().reach())
  @fastest = max(@fastest, @seat.step.minus(@plain.step).reach())
}
