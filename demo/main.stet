// Previews a ride on a row of eight seats. One rider turns the strength down on the trestle, and
// another switches off in the middle of the bend.

import seats { AxisScore, Pistons, Row, Score }
import ./ride { film, frames_per_second }

const brave_seat = 0
const sore_seat = 3
const sore_frame = 8 * frames_per_second
const sore_strength = 50
const queasy_seat = 7
const queasy_frame = 14 * frames_per_second

const heading = "                    seat 0 in mm             intended>felt in m/s²      "
  + "        seat 3 in mm          seat 7 in mm\n"
  + "time scene       front  left right gain       surge       sway      heave"
  + "  set  front  left right  front  left right"

fn main() {
  var row = Row(film, seat_count: 8), score = Score()
  Console.print(heading)
  for frame in 0..film.frame_count {
    if frame == sore_frame { row.set_strength(sore_seat, sore_strength) }
    if frame == queasy_frame { row.switch_off(queasy_seat) }
    row.show(frame, ride.camera)
    score.add(row.compare(brave_seat))
    if frame % frames_per_second == 0 { print_line(row, frame, ride.scene_at(frame).name) }
  }

  var tick = film.frame_count - 1
  while not row.is_parked() {
    row.rest()
    tick += 1
    if tick % frames_per_second == 0 { print_line(row, tick, "lights up") }
  }

  Console.print("\nSeat 0's averages over {row.next_frame()} frames, in mm/s²:")
  print_score("surge", score.surge)
  print_score("sway", score.sway)
  print_score("heave", score.heave)
}

fn print_line(row: Row, tick: Size, scene: Str) {
  comparison = row.compare(brave_seat)
  columns = [
    "{film.rate.time_of(tick).seconds()}s".pad_start(4),
    scene.pad_end(10),
    heights(row.pistons(brave_seat)),
    "{row.gain_percent()}%".pad_start(4),
    pair(comparison.intended.surge, comparison.felt.surge).pad_start(11),
    pair(comparison.intended.sway, comparison.felt.sway).pad_start(10),
    pair(comparison.intended.heave, comparison.felt.heave).pad_start(10),
    "{row.strength(sore_seat)}%".pad_start(4),
    heights(row.pistons(sore_seat)),
    heights(row.pistons(queasy_seat)),
  ]

  Console.print(columns.join(" ") + if row.is_on(queasy_seat) { "" } else { " off" })
}

fn heights(pistons: Pistons) -> Text {
  [pistons.front, pistons.left, pistons.right]
    .map(nm => decimal(nm, 1_000_000).pad_start(6))
    .join("")
}

fn pair(intended: Int, felt: Int) -> Text {
  "{decimal(intended, 1000)}>{decimal(felt, 1000).pad_start(4)}"
}

// Writes `amount / unit` to one decimal place.
fn decimal(amount: Int, unit: Int) -> Text {
  tenths = (amount.abs() * 10 + unit / 2) / unit
  "{if amount < 0 and tenths > 0 { "-" } else { "" }}{tenths / 10}.{tenths % 10}"
}

fn print_score(axis: Str, score: AxisScore) {
  Console.print("  {axis}: {describe(score) else "no frames"}")
}

fn describe(score: AxisScore) -> Text? {
  (intended, felt, error) =
    (try score.mean_intended(), try score.mean_felt(), try score.mean_error())
  "{intended} intended, {felt} felt, {error} apart"
}
