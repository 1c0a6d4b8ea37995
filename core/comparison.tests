fn AxisScore.means(self) -> (Int, Int, Int)? {
  (try @mean_intended(), try @mean_felt(), try @mean_error())
}

expect Score().surge.mean_error() is none

test "a score averages each axis by size, so opposite errors don't cancel" {
  var score = Score()
  score.add(Comparison {
    intended: Motion { surge: 100, sway: 8 },
    felt: Motion { surge: 60, heave: 2 },
  })

  score.add(Comparison { intended: Motion { surge: -100 }, felt: Motion { surge: 20 } })
  expect score.surge.means() == (100, 40, 80)
  expect score.sway.means() == (4, 0, 4)
  expect score.heave.means() == (0, 1, 1)
}

test "a score has room for the greatest difference between intended and felt motion" {
  var score = Score()
  intended = Motion { heave: i32.min_value() }
  score.add(Comparison { intended, felt: Motion { heave: i32.max_value() } })
  expect score.heave.mean_error() == (1 << 32) - 1
}
