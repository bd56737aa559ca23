"""The stairs, as far as they can be told from the two walls' cutting lines."""
from .shapes import Pose, cross, depth, gap


class Staircase:
    """`start` and `finish` span the open ends. `lower` and `upper` stand in the middle of those, with x inward."""

    def __init__(self, walls):
        # Each wall's outline goes along its face and then comes back behind it.
        self.walls = inner, outer = walls
        inner_face, outer_face = inner[-1:] + inner[:-4], outer[:-6]
        self.floor = inner_face + outer_face[::-1]

        # The way up is always up the page.
        flights = [((inner_face[end], outer_face[end]), inner_face[onward] - inner_face[end])
                   for end, onward in ((0, 1), (-1, -2))]
        flights.sort(key=lambda flight: -sum(flight[0]).imag)
        self.start, self.finish = (end for end, _ in flights)
        self.lower, self.upper = (Pose(sum(end) / 2, ahead / abs(ahead)) for end, ahead in flights)
        up, down = self.lower.turn, self.upper.turn
        self.post = self.start[0] + up * cross(self.finish[0] - self.start[0], down) / cross(up, down)

        # The room's back wall is the farthest from the post, and three corners from each side of the threshold.
        back = max(range(1, len(outer_face) - 2), key=lambda i: abs(sum(outer_face[i:i + 2]) / 2 - self.post))
        self.room = outer_face[back - 3:back + 5]
        threshold = (self.room[0] + self.room[-1]) / 2
        inward = sum(self.room[3:5]) / 2 - threshold
        self.doorway = Pose(threshold, inward / abs(inward))

    def line_above(self, p, climb):
        """The line across the floor that's `climb` mm farther up than p, along both flights together."""
        rise = self.lower.turn - self.upper.turn
        on_line = p + climb / rise.conjugate()
        ends = (on_line + rise * 1j * step / 4 for step in range(-400, 401))
        on_floor = [end for end in ends if depth(self.floor, end) > 0]
        return on_floor[0], on_floor[-1]

    def gaps(self, stroke):
        return [gap(stroke, wall) for wall in self.walls]
