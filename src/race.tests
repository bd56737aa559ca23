// Finding a race takes seconds, so one test makes one and tries everything on it. The scripts in
// test/ and slow/ play other seeds' sheets.
test "a seed's race is fair, and stops being fair if it's tampered with" {
  set_time_limit(300s)
  race = Race.for_seed(3)
  (stairs, winner, losers) = (race.stairs, race.winner, race.losers)
  cornices = ([winner] + losers).map(attempt => attempt.wardrobe.style.cornice)
  expect Set.of(cornices).size == 5

  // The winner's reverse takes it well into the room.
  expect winner.route.reverses(stairs)
  expect winner.route.poses.any(pose => {
    winner.wardrobe.outline().placed(pose).corners.any(p => stairs.room.forward_of(p) > 20.0)
  })

  expect not Race { ..race, winner: losers[1] }.is_fair()
  expect not Race { ..race, winner: Attempt { ..winner, wardrobe: losers[1].wardrobe } }.is_fair()
  expect not Race { ..race, losers: [losers[1], losers[1], losers[1], losers[1]] }.is_fair()

  // A second wardrobe that could get through is refused, even if its attempt ends against the
  // walls.
  slimmer = Wardrobe { ..losers[1].wardrobe, height: winner.wardrobe.height }
  expect not jam.always_jams(stairs, Field(stairs.walls), slimmer.outline())
  expect not loses(stairs, Field(stairs.walls), Attempt { ..losers[1], wardrobe: slimmer })
}

test "a wardrobe is plainly smaller only if it's shorter and has less paper" {
  var rng = random.new(1)
  style = Style { ..Style.random(edit rng, :crown), width: 26.0 }
  tall = Wardrobe { style, height: 90 }
  expect is_plainly_smaller(Wardrobe { style, height: 84 }, tall)
  expect not is_plainly_smaller(tall, tall)
  expect not is_plainly_smaller(
    Wardrobe { style: Style { ..style, width: 36.0 }, height: 80 },
    tall,
  )
  expect not is_plainly_smaller(
    Wardrobe { style: Style { ..style, width: 22.0 }, height: 90 },
    tall,
  )
}

test "the winner usually reverses" {
  set_time_limit(600s)
  reversing = [10, 11, 12, 13, 14].count(seed => {
    race = Race.for_seed(seed)
    race.winner.route.reverses(race.stairs)
  })

  expect reversing >= 3
}
