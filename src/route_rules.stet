// What the claims about routes mean. The numbers come from NOTES.md and README.md, and are written
// out on purpose, so that loosening a check or one of its constants breaks a proof.
part of route

// From wholly below the stairs to wholly above them, by way of the turn, with 1.5 mm to spare.
pub spec fn Route.is_way_up(self, stairs: Stairs, outline: Polygon) -> Bool {
  @poses.size > 0
    and is_beyond_end(stairs.lower, outline.placed(@poses[0]))
    and is_beyond_end(stairs.upper, outline.placed(@poses[@poses.size - 1]))
    and @times_across_turn(stairs, @poses.size) % 2 == 1
    and @has_room(stairs, outline, 1.5)
}

// From wholly below the stairs, through no wall, until its nose is over 5 mm past the post's
// middle, along the lower flight, and each wall is within 2 mm.
pub spec fn Route.ends_wedged(self, stairs: Stairs, outline: Polygon) -> Bool {
  if @poses.size == 0 { return false }
  stuck = outline.placed(@poses[@poses.size - 1])
  is_beyond_end(stairs.lower, outline.placed(@poses[0]))
    and @has_room(stairs, outline, 0.0)
    and any p in stuck.corners { stairs.lower.forward_of(p) > stairs.lower.length + 5.0 }
    and every wall in stairs.walls { wall.gap_to(stuck) < 2.0 }
}

spec fn is_beyond_end(flight: Patch, shape: Polygon) -> Bool {
  every p in shape.corners { flight.forward_of(p) < 0.0 }
}

// How often its first `count` poses cross the line from the post to the back of the room.
spec fn Route.times_across_turn(self, stairs: Stairs, count: Int) -> Int {
  claim result >= 0

  if not 2 <= count <= @poses.size { return 0 }
  turn = Segment { from: stairs.post, to: stairs.room.at(stairs.room.length, 0.0) }
  move = Segment { from: @poses[count - 2].at, to: @poses[count - 1].at }
  @times_across_turn(stairs, count - 1) + if turn.crosses(move) { 1 } else { 0 }
}

spec fn Route.has_room(self, stairs: Stairs, outline: Polygon, gap: F64) -> Bool {
  @poses.size > 0 and stairs.gap_to(outline.placed(@poses[0])) > gap and every i in 1..@poses.size {
    (from, to) = (@poses[i - 1], @poses[i])
    is_measured_up_to(from.travel_to(to, outline.radius()), stairs, outline, from, to, gap)
  }
}

// No moment of a sweep's first `end` mm is skipped. Each comes after a pose whose gap to the walls
// was measured, by less travel than that pose had to spare.
spec fn is_measured_up_to(
  end: F64,
  stairs: Stairs,
  outline: Polygon,
  from: Pose,
  to: Pose,
  gap: F64,
) -> Bool {
  length = from.travel_to(to, outline.radius())
  every moment: F64 {
    if 0.0 <= moment < end {
      any measured: F64 {
        measured <= moment
          and moment
            < measured
              + (stairs.gap_to(outline.placed(from.mix(to, measured / length))) - gap - 0.02)
      }
    }
  }
}
