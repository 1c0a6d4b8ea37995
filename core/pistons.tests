test "one piston that's over the limit reduces all three" {
  pose = Pistons { front: 100, left: -400, right: 40 }
  expect pose.shrunk_to(100) == Pistons { front: 25, left: -100, right: 10 }
  expect pose.shrunk_to(400) == pose
  expect pose.shrunk_to(0) == level
}

test "three pistons that move toward a goal arrive on the same frame" {
  goal = Pistons { front: 900, left: -300, right: 30 }
  first = level.toward(goal, 300)
  second = first.toward(goal, 300)
  expect first == Pistons { front: 300, left: -100, right: 10 }
  expect second == Pistons { front: 600, left: -200, right: 20 }
  expect second.toward(goal, 300) == goal
}
