// The lemmas behind seat.stet's claims.

part of seat

// Of two seats on the same way back, one that may be in an evacuation is no farther out than one
// that isn't.
pub proof fn is_no_farther_out(seat: Seat, calm: Seat, drive: Drive) {
  require seat.is_sound(drive) and calm.is_sound(drive)
  require seat.has_way_back_of(calm, drive) and not calm.is_in_evacuation()

  claim seat.pose.is_between(level, calm.pose)

  shortcut_is_never_behind(seat.way_back(drive), seat.shortcut(), drive)
}
