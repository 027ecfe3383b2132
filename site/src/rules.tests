// Plays with the world at random, and then measures the plate with none of its own arithmetic.
import ./helpers/checks { check_gap_and_ink, check_next_lines }
import ./helpers/driving { settle_by }
import ./helpers/measuring { cuts_of, forks, narrowest_gap }
import ./helpers/playing { Move, play }
import ./lay { Pattern }
import ./world { World }

test "whatever a person does, the three rules hold" (moves: [Move; 4]) {
  set_time_limit(5m)
  var world = World()
  for move in moves { play(edit world, move) }
  check_gap_and_ink(world)
}

test "all through a print, lines start at the neediest seeds, and both layers keep their gap" {
  set_time_limit(5m)
  var world = World(), checked = 0
  world.handle(:choose_pattern(each(Pattern.ruled, Pattern.rings)))
  settle_by(edit world, 4000, (edit running) => {
    running.step(4)
    checked += check_next_lines(running)
  })

  cuts = cuts_of(world)
  expect checked > 200 and cuts.count(made => made.line.layer == :crossing) > 5000
  expect narrowest_gap(cuts) >= 33 and forks(cuts) == 0
}
