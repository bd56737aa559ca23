import math { pi }
import random
import ./geometry { Pose, point }
import ./search
import ./wardrobe { Cornice, Height }

// Finding a race takes seconds, so this test tampers with the same one in several ways.
test "a seed's race is fair, and stops being fair if it's tampered with" {
  set_time_limit(300s)
  race = search.usual_race(3)
  (stairs, winner, losers) = (race.stairs, race.winner, race.losers)
  cornices = ([winner] + losers).map(attempt => attempt.wardrobe.style.cornice)
  expect Set.of(cornices).size == 5

  // The winner's reverse takes it well into the room.
  expect winner.reverses(stairs)
  expect winner.route.poses.any(pose => {
    winner.wardrobe.outline().placed(pose).corners.any(p => stairs.room.forward_of(p) > 20.0)
  })

  expect not Race { ..race, winner: losers[1] }.is_fair()
  expect not Race { ..race, winner: Attempt { ..winner, wardrobe: losers[1].wardrobe } }.is_fair()
  expect not Race { ..race, losers: [losers[1], losers[1], losers[1], losers[1]] }.is_fair()
  expect not Race { ..race, losers: copy losers[..3] }.is_fair()

  // A loser that jams is refused if its attempt stops short.
  idle = Attempt { ..losers[3], route: Route { poses: [losers[3].route.start()] } }
  expect not Race { ..race, losers: losers[..3] + [idle] }.is_fair()

  // A second wardrobe that could get through is refused, even if its attempt ends against the
  // walls.
  slimmer = Wardrobe { ..losers[1].wardrobe, height: winner.wardrobe.height }
  expect not jam.always_jams(stairs, Field(stairs.walls), slimmer.outline())
  expect not loses(stairs, Field(stairs.walls), Attempt { ..losers[1], wardrobe: slimmer })
}

test "a loser that touches both walls isn't wedged if it can slide on" {
  var rng = random.new(2)
  stairs = Stairs.random(edit rng)
  style = Style {
    cornice: :bonnet,
    front: :bowed,
    feet: :splayed,
    doors: :diamond,
    width: 35.27,
    overhang: 6.98,
    bulge: 7.5,
    drawer_level: 1.0,
    pull: none,
  }

  wardrobe = Wardrobe { style, height: 86 }
  poses = [(-38.0, 191.0, 1.597), (68.0, 190.0, 1.7017), (111.0, 191.0, 1.5184)].map(
    ((x, y, angle)) => Pose { at: point(x, y), angle }
  )

  // It's a squeeze between the post and the radiator, but one more push takes it 43 mm on.
  (squeezed, pushed) = (Route { poses: copy poses[..2] }, Route { poses })
  expect pushed.keeps_clear(stairs, wardrobe.outline(), 0.2)
  expect loses(stairs, Field(stairs.walls), Attempt { wardrobe, route: pushed })
  expect not loses(stairs, Field(stairs.walls), Attempt { wardrobe, route: squeezed })
}

test "a wardrobe is plainly smaller only if it's shorter and has less paper" {
  var rng = random.new(1)
  style = Style { ..Style.random(edit rng, :crown), width: 26.0 }
  tall = Wardrobe { style, height: 90 }
  expect is_plainly_smaller(Wardrobe { style, height: 84 }, tall)
  expect not is_plainly_smaller(tall, tall)
  expect not is_plainly_smaller(
    Wardrobe { style: Style { ..style, width: 36.0 }, height: 80 },
    tall,
  )
  expect not is_plainly_smaller(
    Wardrobe { style: Style { ..style, width: 22.0 }, height: 90 },
    tall,
  )
}

// A flat-fronted wardrobe with a drawer open. It's `width + pull` wide, unless its cornice and feet
// are wider than its body.
fn flat(height: Height, width: F64, pull: F64, cornice: Cornice = :stepped) -> Wardrobe {
  style = Style {
    cornice,
    front: :flat,
    feet: if cornice == :stepped { :peg } else { :splayed },
    doors: :paneled,
    width,
    overhang: 6.0,
    bulge: 0.0,
    drawer_level: 0.0,
    pull,
  }

  Wardrobe { style, height }
}

test "a shorter wardrobe isn't plainly smaller if any one of its three areas is too big" {
  big = flat(90, 30.0, 12.0)
  (small, is_less) = each(
    (flat(70, 30.0, 18.0), [true, true, true]),
    (flat(82, 33.0, 5.0), [false, true, true]),
    (flat(76, 29.0, 20.0), [true, false, true]),
    (flat(78, 29.5, 7.0, :crown), [true, true, false]),
  )

  (one, other) = (small.outline(), big.outline())
  expect (one.area() < 0.95 * other.area()) == is_less[0]
  expect (one.bounds().area() < 0.97 * other.bounds().area()) == is_less[1]
  expect (one.rubber_band().area() < 0.97 * other.rubber_band().area()) == is_less[2]
  expect is_plainly_smaller(small, big) == not is_less.has(false)
}

test "3% less isn't enough if the sheet's rounding could undo it" {
  // 97% of 90 by 40 is 72 by 48.5.
  expect is_plainly_smaller(flat(72, 30.0, 18.4), flat(90, 30.0, 10.0))
  expect not is_plainly_smaller(flat(72, 30.0, 18.499), flat(90, 30.0, 10.0))
}

test "a winner that swaps ends outside the doorway is refused" {
  set_time_limit(300s)
  var race = search.usual_race(9)
  expect not race.winner.route.swaps_ends(race.stairs)

  // It spins on the table, once it's well clear of the top of the stairs.
  beyond = Pose { ..race.winner.route.end(), at: race.stairs.upper.at(-150.0, 0.0) }
  race.winner.route.poses.extend([beyond, Pose { ..beyond, angle: beyond.angle + pi }])
  expect race.winner.route.gets_through(race.stairs, race.winner.wardrobe.outline())
  expect not race.is_fair()
}
