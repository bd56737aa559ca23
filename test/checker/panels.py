"""Reads the answer's framed drawings, of which each wardrobe has one."""
import math
import re

from .reading import read_line
from .shapes import along, corners, depth, distance_to, edges, placements, segments, within

LOSERS_CORNERS = [139 + 33j, 139 + 116.5j, 11 + 200j, 75 + 200j]


class Panel:
    """A framed drawing's strokes, enlarged and moved to where they'd be on the real stairs.

    It shows `piece`, whose portrait is at `pose`. `bursts` are the outlines of any starbursts.
    """

    def __init__(self, race, piece, corner, size, scale):
        self.stairs, self.piece, self.bursts = race.stairs, piece, []
        slack = 0.01 + 0.01j
        layers = [[[p / scale for p in s] for s in within(race.answer[layer], corner - slack, corner + size + slack)]
                  for layer in ("decoration-black", "decoration-blue", "decoration-orange")]

        # The walls are drawn first, and this finds the shift that lines up most of their corners.
        votes = {}
        for shift in {q - p for s in layers[0][:8] for p in s for wall in self.stairs.walls for q in wall}:
            votes.setdefault((round(shift.real, 1), round(shift.imag, 1)), []).append(shift)
        agreed = max(votes.values(), key=len)
        shift = sum(agreed) / len(agreed)
        self.black, self.blue, self.orange = ([[p + shift for p in s] for s in layer] for layer in layers)
        self.low, self.high = corner / scale + shift, (corner + size) / scale + shift

        self.ink = {}
        for a, b in (pair for s in self.black for pair in segments(s)):
            low, high = corners([a, b])
            for x in range(int((low.real - 0.1) // 4), int((high.real + 0.1) // 4) + 1):
                for y in range(int((low.imag - 0.1) // 4), int((high.imag + 0.1) // 4) + 1):
                    self.ink.setdefault((x, y), []).append((a, b))

    def frames(self, p):
        return bool(within([[p]], self.low + 0.5 + 0.5j, self.high - 0.5 - 0.5j))

    def shows(self, points, bursts):
        """Whether there's black ink on each of the points, except at a starburst."""
        return all(distance_to(self.ink.get((p.real // 4, p.imag // 4), []), p) < 0.1
                   or any(depth(burst, p) > -1.5 for burst in bursts) for p in points)

    def points_of_name(self):
        return self.pose.place([p for s in self.piece.name for p in [*along(segments(s), 0.1), s[-1]]])

    def share_of_name(self):
        """How much of the firm's name has ink on it, from 0 to 1."""
        points = self.points_of_name()
        return sum(self.shows([p], ()) for p in points) / len(points)

    def check_name(self):
        """The name is left off if a starburst or its 1 mm halo would hide any of it, and is whole if not."""
        room = min((-depth(burst, p) for burst in self.bursts for p in self.points_of_name()), default=math.inf)
        share = self.share_of_name()
        assert (share == 0 and room < 1.1) or (share == 1 and room > 0.9), \
            f"the drawing has {share:.0%} of {self.piece.firm}, which is {room:.2f} mm from a starburst"

    def check_walls(self):
        points = [p for wall in self.stairs.walls for p in along(edges(wall), 2) if self.frames(p)]
        assert self.frames(self.stairs.post) and self.shows(points, self.bursts), "a panel has other stairs"

    def find_portrait(self):
        """Where the piece is drawn with its letter and all its other black lines, apart from its firm's name."""
        piece = self.piece
        strokes = [piece.outline + piece.outline[:1]] + [s for s in piece.lines if s not in piece.name]
        points = [p for s in strokes for p in along(segments(s), 1)]
        for stroke in sorted((s for s in self.black if len(s) >= 4), key=len, reverse=True):
            for pose in placements(stroke, piece.outline):
                if self.shows(pose.place(points), self.bursts):
                    return pose
        raise AssertionError(f"the panel of {piece.letter} doesn't show that wardrobe")


class WinnersPanel(Panel):
    """Its portrait is where the winner is farthest into the turn."""

    def __init__(self, race):
        super().__init__(race, race.winner, 11 + 33j, 124 + 163j, 0.63)
        self.pose = self.find_portrait()


class LosersPanel(Panel):
    """Its portrait is where the loser wedges. `blamed` is the part that the words below it name."""

    def __init__(self, race, piece, corner):
        super().__init__(race, piece, corner, 60 + 68j, 0.39)
        self.caption = read_line(race.answer["decoration-black"], corner + 30 + 72j, 31 + 2.5j)
        remark = read_line(race.answer["decoration-orange"], corner + 30 + 77.5j, 31 + 2j)
        self.blamed = re.fullmatch(r"\w+! IT'S THE (\w+)\.", remark)[1]

        # Only the starbursts are orange. Each is a star, and then one of half the size inside it.
        assert len(self.orange) == 4 and all(s[0] == s[-1] for s in self.orange), f"{piece.letter} lacks two starbursts"
        self.bursts, inner_stars = self.orange[::2], self.orange[1::2]
        self.burst_centers = [2 * inner[0] - outer[0] for outer, inner in zip(self.bursts, inner_stars)]
        self.pose = self.find_portrait()


def losers_panels(race):
    """The losers take the four small panels in the order of their letters."""
    return [LosersPanel(race, piece, corner) for piece, corner in zip(race.losers, LOSERS_CORNERS, strict=True)]
