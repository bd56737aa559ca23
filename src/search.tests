test "most winners reverse but not all, and just those lead into the room" {
  set_time_limit(1200s)
  var reversing = 0
  for seed in 0..20 {
    Race { stairs, winner, .. } = usual_race(seed)
    (wardrobe, way) = (winner.wardrobe, winner.route)
    corners = wardrobe.outline().corners
    ends = [
      corners.filter(p => p.y < wardrobe.body_top()),
      corners.filter(p => p.y > wardrobe.body_bottom()),
    ]
    leading = ends.max_by(end => stairs.lower.forward_of(way.start().place(end)[0]))
      else panic("it has no ends")
    goes_in = way.poses.any(pose => pose.place(leading).any(p => stairs.room.forward_of(p) > 20.0))
    expect winner.reverses(stairs) == goes_in and way.swaps_ends(stairs) == goes_in
    if goes_in { reversing += 1 }
  }

  expect 16 <= reversing <= 19
}

// A round takes seconds to find, so one test tries everything on one short match. The scripts in
// test/ and slow/ play whole ones.
test "a match goes on from the seed's usual race, on its stairs, with new wardrobes" {
  set_time_limit(600s)
  races = rounds(3, 3)
  expect races.size == 3 and races[0] == usual_race(3) and races[..2] == rounds(3, 2)[..]
  for race in races {
    expect race.stairs == races[0].stairs and race.is_fair()
    expect Set.of(race.looks().map(look => look.cornice)).size == 5
  }

  expect Set.of(races.flat_map(race => race.looks())).size == 15

  // Another size doesn't make an old wardrobe new, and nor does losing where it once won.
  var third = copy races[2]
  expect third.looks_all_differ() and third.is_new(races[..2])
  third.losers[3].wardrobe.style = Style { ..races[0].winner.wardrobe.style, width: 37.0 }
  expect not third.is_new(races[..2])
  third.losers[3].wardrobe.style = third.winner.wardrobe.style
  expect not third.looks_all_differ()
}

// These were the worst of 300 staircases. 80 searches from scratch found no winner on them.
test "awkward stairs that have passed one wardrobe give more winners, with other looks" {
  set_time_limit(300s)
  var rng = random.stream(144, 77)
  stairs = Stairs.random(edit rng)
  model = Style {
    cornice: :swan_neck,
    front: :serpentine,
    feet: :peg,
    doors: :diamond,
    width: 24.4,
    overhang: 6.44,
    bulge: 3.84,
    drawer_level: 1.0,
    pull: 7.07,
  }

  var used: List<Look> = [model.look()]
  for _ in 0..6 {
    for winner in find_winners(edit rng, stairs, Field(stairs.walls), used, [model]) {
      expect not used.has(winner.wardrobe.style.look())
      used.push(winner.wardrobe.style.look())
    }
  }

  expect used.size >= race.most_rounds
}
