"""Checks the answer's drawings and words against the pieces and the walls that were cut out."""
import math
import re

from .grid import gets_through
from .pieces import body_of, drawer_of, with_drawer_shut
from .reading import read_line
from .shapes import along, corners, depth, distance_to, edges, gap, placements, segments, within
from .sliding import MARGIN, check_way_up

LOSERS_CORNERS = [139 + 33j, 139 + 116.5j, 11 + 200j, 75 + 200j]
TOUCHING = 2
ROUNDING = 0.03  # How much the sheet's rounding can change a gap.


class Panel:
    """A framed drawing's strokes, enlarged and moved to where they'd be on the real stairs."""

    def __init__(self, answer, stairs, corner, size, scale):
        slack = 0.01 + 0.01j
        layers = [[[p / scale for p in s] for s in within(answer[layer], corner - slack, corner + size + slack)]
                  for layer in ("decoration-black", "decoration-blue", "decoration-orange")]

        # The walls are drawn first, and this finds the shift that lines up most of their corners.
        votes = {}
        for shift in {q - p for s in layers[0][:8] for p in s for wall in stairs.walls for q in wall}:
            votes.setdefault((round(shift.real, 1), round(shift.imag, 1)), []).append(shift)
        agreed = max(votes.values(), key=len)
        shift = sum(agreed) / len(agreed)
        self.black, self.blue, self.orange = ([[p + shift for p in s] for s in layer] for layer in layers)
        self.low, self.high = corner / scale + shift, (corner + size) / scale + shift

        self.ink = {}
        for a, b in (pair for s in self.black for pair in segments(s)):
            low, high = corners([a, b])
            for x in range(int((low.real - 0.1) // 4), int((high.real + 0.1) // 4) + 1):
                for y in range(int((low.imag - 0.1) // 4), int((high.imag + 0.1) // 4) + 1):
                    self.ink.setdefault((x, y), []).append((a, b))

    def frames(self, p):
        return bool(within([[p]], self.low + 0.5 + 0.5j, self.high - 0.5 - 0.5j))

    def shows(self, points, bursts):
        """Whether there's black ink on each of the points, except at a starburst."""
        return all(distance_to(self.ink.get((p.real // 4, p.imag // 4), []), p) < 0.1
                   or any(depth(burst, p) > -1.5 for burst in bursts) for p in points)

    def share_of_name(self, piece, pose):
        """How much of the firm's name has ink on it, from 0 to 1."""
        points = pose.place(points_of_name(piece))
        return sum(self.shows([p], ()) for p in points) / len(points)

    def check_name(self, piece, pose, bursts=()):
        """The name is left off if a starburst or its 1 mm halo would hide any of it, and is whole if not."""
        room = min((-depth(burst, p) for burst in bursts for p in pose.place(points_of_name(piece))), default=math.inf)
        share = self.share_of_name(piece, pose)
        assert (share == 0 and room < 1.1) or (share == 1 and room > 0.9), \
            f"the drawing has {share:.0%} of {piece.firm}, which is {room:.2f} mm from a starburst"

    def check_walls(self, stairs, bursts=()):
        points = [p for wall in stairs.walls for p in along(edges(wall), 2) if self.frames(p)]
        assert self.frames(stairs.post) and self.shows(points, bursts), "a panel has other stairs"

    def find_portrait(self, piece, bursts=()):
        """Where the piece is drawn with its letter and all its other black lines, apart from its firm's name."""
        strokes = [piece.outline + piece.outline[:1]] + [s for s in piece.lines if s not in piece.name]
        points = [p for s in strokes for p in along(segments(s), 1)]
        for stroke in sorted((s for s in self.black if len(s) >= 4), key=len, reverse=True):
            for pose in placements(stroke, piece.outline):
                if self.shows(pose.place(points), bursts):
                    return pose
        raise AssertionError(f"the panel of {piece.letter} doesn't show that wardrobe")


def points_of_name(piece):
    return [p for s in piece.name for p in [*along(segments(s), 0.1), s[-1]]]


def check_fan(fan, stairs, piece, room):
    recognizable = [stroke for stroke in fan if len(stroke) >= 4]
    assert len(recognizable) >= 3, f"{piece.letter} has no fan"
    assert all(placements(s, piece.outline) for s in recognizable), f"the fan of {piece.letter} is another wardrobe's"
    assert all(min(stairs.gaps(stroke)) > room for stroke in fan), f"the fan of {piece.letter} is too near a wall"


def parts_at(piece, p):
    """What a point of a piece's outline may be called. Where two parts meet, either will do."""
    top, bottom = body_of(piece)
    drawer = drawer_of(piece)
    on_drawer = bool(drawer) and distance_to(segments(drawer), p) < 0.1
    at_its_root = on_drawer and min(abs(p - drawer[0]), abs(p - drawer[-1])) < 1.1
    on_body = top - 0.1 < p.imag < bottom + 0.1
    names = {
        "CORNICE": p.imag < top + 0.1,
        "FEET": p.imag > bottom - 0.1,
        "BACK": on_body and p.real < 0,
        "FRONT": on_body and p.real > 0 and (at_its_root or not on_drawer),
        "DRAWER": on_drawer,
    }
    return [name for name, fits in names.items() if fits]


def losers_panel(answer, stairs, corner):
    return Panel(answer, stairs, corner, 60 + 68j, 0.39)


def burst_centers(panel):
    """A starburst is a star with one of half the size inside it."""
    return [2 * small[0] - big[0] for big, small in zip(panel.orange[::2], panel.orange[1::2])]


def read_blame(answer, corner):
    remark = read_line(answer["decoration-orange"], corner + 30 + 77.5j, 31 + 2j)
    return re.fullmatch(r"\w+! IT'S THE (\w+)\.", remark)[1]


def is_nearest(center, chain, wall):
    """Whether a starburst is on a chain of points, where that comes nearest to a wall."""
    return distance_to(segments(chain), center) < 0.1 and distance_to(edges(wall), center) < gap(chain, wall) + 0.3


def check_blame(stairs, piece, pose, centers, blamed):
    """The blame and the starbursts go where the piece touches, unless shutting its drawer would let it go up."""
    stuck, drawer = pose.place(piece.outline + piece.outline[:1]), pose.place(drawer_of(piece))
    are_nearest = [is_nearest(center, stuck, wall) for wall, center in zip(stairs.walls, centers)]
    follows_touch = all(are_nearest) and any(blamed in parts_at(piece, pose.local(p)) for p in centers)
    if blamed != "DRAWER":
        assert follows_touch, f"it isn't the {blamed} of {piece.letter}, or a starburst isn't where it touches"
        assert not (drawer and gets_through(stairs, with_drawer_shut(piece), MARGIN)), \
            f"{piece.letter} is blamed on its {blamed}, but goes up with its drawer shut"
        return

    assert drawer, f"{piece.letter} has no open drawer"
    assert follows_touch or gets_through(stairs, with_drawer_shut(piece), 0), \
        f"{piece.letter} is blamed on its drawer, but sticks with it shut"
    for wall, center, is_at_touch in zip(stairs.walls, centers, are_nearest):
        room = gap(drawer, wall)
        is_on_drawer = room < TOUCHING + ROUNDING and is_nearest(center, drawer, wall)
        assert is_on_drawer or (is_at_touch and room > TOUCHING - ROUNDING), f"a starburst of {piece.letter} is astray"


def check_loser(answer, stairs, piece, corner):
    caption = read_line(answer["decoration-black"], corner + 30 + 72j, 31 + 2.5j)
    assert caption == f"{piece.letter}: {piece.firm}", f"the panel of {piece.letter} says {caption}"

    panel = losers_panel(answer, stairs, corner)
    assert len(panel.orange) == 4 and all(s[0] == s[-1] for s in panel.orange), f"{piece.letter} lacks two starbursts"
    bursts, centers = panel.orange[::2], burst_centers(panel)

    panel.check_walls(stairs, bursts)
    pose = panel.find_portrait(piece, bursts)
    panel.check_name(piece, pose, bursts)
    stuck = pose.place(piece.outline + piece.outline[:1])
    assert all(0 < each < TOUCHING + ROUNDING for each in stairs.gaps(stuck)), f"{piece.letter} isn't wedged"

    def climbed(points):
        return [stairs.lower.local(p).real for p in points]

    check_fan(panel.blue, stairs, piece, 0)
    assert min(climbed(sum(panel.blue, []))) < min(climbed(stuck)), f"the fan of {piece.letter} isn't from below"
    assert max(climbed(stuck)) > climbed([stairs.post])[0] + 5 - ROUNDING, f"{piece.letter} stops too soon"
    check_blame(stairs, piece, pose, centers, read_blame(answer, corner))


def poses_of(fan, piece):
    """The pose of each stroke that's long enough to leave no doubt, in the order that they're drawn."""
    found = [placements(s, piece.outline) for s in fan if len(s) >= 6 and max(abs(p - s[1]) for p in s[1:-1]) > 20]
    return [poses[0] for poses in found if len(poses) == 1]


def check_directions(answer, stairs, piece, way_in, turning, way_out):
    """The printed steps are what the drawing does, in its colors. Returns whether that's a reverse."""
    top, bottom = body_of(piece)
    ends = {"CORNICE": [p for p in piece.outline if p.imag < top], "FEET": [p for p in piece.outline if p.imag > bottom]}

    def reach(end, pose, place):
        return max(place.local(p).real for p in pose.place(ends[end]))

    first = max(ends, key=lambda end: reach(end, way_in[0], stairs.lower))
    last = min(ends, key=lambda end: reach(end, way_out[-1], stairs.upper))
    reverses = first != last
    if reverses:
        assert any(stairs.doorway.local(p).real > 20 and depth(stairs.room, p) > 0
                   for p in turning.place(ends[first])), "it swaps ends, but isn't shown in the doorway"
        rest = ["2. DUCK INTO", "THE DOORWAY.", "3. REVERSE OUT,", f"{last} FIRST."]
    else:
        assert all(reach(first, pose, stairs.doorway) < 20 for pose in way_in + [turning] + way_out), "it ducks in"
        rest = ["2. WRIGGLE AROUND", "THE POST.", "3. KEEP GOING. NO", "NEED TO REVERSE!"]

    for i, expected in enumerate(["1. FACE UP, AND", f"{first} FIRST."] + rest):
        pen = ("blue", "black", "orange")[i // 2]
        printed = read_line(answer[f"decoration-{pen}"], complex(170, 232 + 7 * i), 30 + 3j)
        assert printed == expected, f"the directions say {printed!r}, but the drawing says {expected!r}"
    return reverses


def headline(answer):
    return read_line(answer["decoration-black"], 169 + 208j, 32 + 4j)


def winners_panel(answer, stairs):
    return Panel(answer, stairs, 11 + 33j, 124 + 163j, 0.63)


def check_winner(answer, stairs, piece):
    assert headline(answer) == f"{piece.letter} WENT UP!", "it names a loser"
    assert read_line(answer["decoration-black"], 169 + 218j, 32 + 3j) == piece.firm, "it names another firm"

    panel = winners_panel(answer, stairs)
    panel.check_walls(stairs)
    turning = panel.find_portrait(piece)
    panel.check_name(piece, turning)
    for fan in (panel.blue, panel.orange):
        check_fan(fan, stairs, piece, MARGIN)

    way_in, way_out = poses_of(panel.blue, piece), poses_of(panel.orange, piece)
    check_way_up(stairs, piece.outline, way_in + [turning] + way_out)
    return check_directions(answer, stairs, piece, way_in, turning, way_out)


def check_answer(answer, stairs, pieces, winner):
    """Returns whether the winner reverses."""
    losers = [piece for piece in pieces if piece is not winner]
    for piece, corner in zip(losers, LOSERS_CORNERS, strict=True):
        check_loser(answer, stairs, piece, corner)
    return check_winner(answer, stairs, winner)
