"""Slides the winner along the answer's fan, and measures its room by exact geometry."""
import cmath
import itertools

from .shapes import Pose, depth, middle

MARGIN = 1.5  # From NOTES.md, with nothing allowed for rounding.


def check_way_up(stairs, outline, drawn):
    """There's an unbroken way from below the stairs to above them, by the drawn poses, with the whole margin."""
    radius = max(map(abs, outline))

    def measured(pose):
        return min(stairs.gaps(pose.place(outline + outline[:1]))) - MARGIN, pose

    def outside(flight, nearest):
        turn = min((flight.turn * 1j, flight.turn * -1j), key=lambda each: abs(each - nearest.turn))
        return Pose(flight.at - flight.turn * (radius + 2 * MARGIN) - middle(outline) * turn, turn)

    def eased(pose, step):
        """Nudges a pose that's short of room away from the walls, since the fan leaves out the route's bends."""
        best = measured(pose)
        for _ in range(8):
            if best[0] > 0.1:
                break
            at, turn = best[1]
            nudges = [Pose(at + step * complex(x, y), turn * cmath.rect(1, way * step / radius))
                      for x, y, way in itertools.product((0, -1, 1), repeat=3)]
            best = max(map(measured, nudges), key=lambda each: each[0])
            step *= 0.7
        return best

    def joined(one, other, splits):
        # No point can use up its spare room without traveling that far.
        (spare_a, a), (spare_b, b) = one, other
        swing = cmath.phase(b.turn / a.turn)
        travel = abs(b.at - a.at) + abs(swing) * radius
        if min(spare_a, spare_b) <= 0 or splits == 0:
            return False
        if travel < spare_a + spare_b:
            return True
        halfway = eased(Pose((a.at + b.at) / 2, a.turn * cmath.rect(1, swing / 2)), min(travel / 8, 2))
        return joined(one, halfway, splits - 1) and joined(halfway, other, splits - 1)

    assert all(depth(stairs.floor, pose.at) > 0 for pose in drawn), "the fan leaves the stairs"
    stops = [measured(pose) for pose in [outside(stairs.lower, drawn[0]), *drawn, outside(stairs.upper, drawn[-1])]]
    for one, other in zip(stops, stops[1:]):
        assert joined(one, other, 20), f"no way with {MARGIN} mm of room was found from {one[1].at:.0f}"
