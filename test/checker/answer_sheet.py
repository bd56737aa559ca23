"""Checks the answer's drawings and words against the pieces and the walls that were cut out."""
from .grid import gets_through
from .panels import WinnersPanel, losers_panels
from .pieces import body_of, drawer_of, with_drawer_shut
from .reading import read_line
from .shapes import depth, distance_to, edges, gap, placements, segments
from .sliding import MARGIN, check_way_up

TOUCHING = 2
ROUNDING = 0.03  # How much the sheet's rounding can change a gap.


def check_fan(fan, stairs, piece, room):
    recognizable = [stroke for stroke in fan if len(stroke) >= 4]
    assert len(recognizable) >= 3, f"{piece.letter} has no fan"
    assert all(placements(s, piece.outline) for s in recognizable), f"the fan of {piece.letter} is another wardrobe's"
    assert all(min(stairs.gaps(stroke)) > room for stroke in fan), f"the fan of {piece.letter} is too near a wall"


def parts_at(piece, p):
    """What a point of a piece's outline may be called. Where two parts meet, either will do."""
    top, bottom = body_of(piece)
    drawer = drawer_of(piece)
    on_drawer = bool(drawer) and distance_to(segments(drawer), p) < 0.1
    at_its_root = on_drawer and min(abs(p - drawer[0]), abs(p - drawer[-1])) < 1.1
    on_body = top - 0.1 < p.imag < bottom + 0.1
    names = {
        "CORNICE": p.imag < top + 0.1,
        "FEET": p.imag > bottom - 0.1,
        "BACK": on_body and p.real < 0,
        "FRONT": on_body and p.real > 0 and (at_its_root or not on_drawer),
        "DRAWER": on_drawer,
    }
    return [name for name, fits in names.items() if fits]


def is_nearest(center, chain, wall):
    """Whether a starburst is on a chain of points, where that comes nearest to a wall."""
    return distance_to(segments(chain), center) < 0.1 and distance_to(edges(wall), center) < gap(chain, wall) + 0.3


def check_blame(stairs, panel):
    """The blame and the starbursts go where the piece touches, unless shutting its drawer would let it go up."""
    piece, pose, centers, blamed = panel.piece, panel.pose, panel.burst_centers, panel.blamed
    stuck, drawer = pose.place(piece.outline + piece.outline[:1]), pose.place(drawer_of(piece))
    are_nearest = [is_nearest(center, stuck, wall) for wall, center in zip(stairs.walls, centers)]
    follows_touch = all(are_nearest) and any(blamed in parts_at(piece, pose.local(p)) for p in centers)
    if blamed != "DRAWER":
        assert follows_touch, f"it isn't the {blamed} of {piece.letter}, or a starburst isn't where it touches"
        assert not (drawer and gets_through(stairs, with_drawer_shut(piece), MARGIN)), \
            f"{piece.letter} is blamed on its {blamed}, but goes up with its drawer shut"
        return

    assert drawer, f"{piece.letter} has no open drawer"
    assert follows_touch or gets_through(stairs, with_drawer_shut(piece), 0), \
        f"{piece.letter} is blamed on its drawer, but sticks with it shut"
    for wall, center, is_at_touch in zip(stairs.walls, centers, are_nearest):
        room = gap(drawer, wall)
        is_on_drawer = room < TOUCHING + ROUNDING and is_nearest(center, drawer, wall)
        assert is_on_drawer or (is_at_touch and room > TOUCHING - ROUNDING), f"a starburst of {piece.letter} is astray"


def check_loser(stairs, panel):
    piece = panel.piece
    assert panel.caption == f"{piece.letter}: {piece.firm}", f"the panel of {piece.letter} says {panel.caption}"

    panel.check_walls()
    panel.check_name()
    stuck = panel.pose.place(piece.outline + piece.outline[:1])
    assert all(0 < each < TOUCHING + ROUNDING for each in stairs.gaps(stuck)), f"{piece.letter} isn't wedged"

    def climbed(points):
        return [stairs.lower.local(p).real for p in points]

    check_fan(panel.blue, stairs, piece, 0)
    assert min(climbed(sum(panel.blue, []))) < min(climbed(stuck)), f"the fan of {piece.letter} isn't from below"
    assert max(climbed(stuck)) > climbed([stairs.post])[0] + 5 - ROUNDING, f"{piece.letter} stops too soon"
    check_blame(stairs, panel)


def poses_of(fan, piece):
    """The pose of each stroke that's long enough to leave no doubt, in the order that they're drawn."""
    found = [placements(s, piece.outline) for s in fan if len(s) >= 6 and max(abs(p - s[1]) for p in s[1:-1]) > 20]
    return [poses[0] for poses in found if len(poses) == 1]


def check_directions(answer, stairs, piece, way_in, turning, way_out):
    """The printed steps are what the drawing does, in its colors. Returns whether that's a reverse."""
    top, bottom = body_of(piece)
    ends = {"CORNICE": [p for p in piece.outline if p.imag < top], "FEET": [p for p in piece.outline if p.imag > bottom]}

    def reach(end, pose, place):
        return max(place.local(p).real for p in pose.place(ends[end]))

    first = max(ends, key=lambda end: reach(end, way_in[0], stairs.lower))
    last = min(ends, key=lambda end: reach(end, way_out[-1], stairs.upper))
    reverses = first != last
    if reverses:
        assert any(stairs.doorway.local(p).real > 20 and depth(stairs.room, p) > 0
                   for p in turning.place(ends[first])), "it swaps ends, but isn't shown in the doorway"
        rest = ["2. DUCK INTO", "THE DOORWAY.", "3. REVERSE OUT,", f"{last} FIRST."]
    else:
        assert all(reach(first, pose, stairs.doorway) < 20 for pose in way_in + [turning] + way_out), "it ducks in"
        rest = ["2. WRIGGLE AROUND", "THE POST.", "3. KEEP GOING. NO", "NEED TO REVERSE!"]

    for i, expected in enumerate(["1. FACE UP, AND", f"{first} FIRST."] + rest):
        pen = ("blue", "black", "orange")[i // 2]
        printed = read_line(answer[f"decoration-{pen}"], complex(170, 232 + 7 * i), 30 + 3j)
        assert printed == expected, f"the directions say {printed!r}, but the drawing says {expected!r}"
    return reverses


def check_winner(race):
    stairs, answer, piece = race.stairs, race.answer, race.winner
    assert read_line(answer["decoration-black"], 169 + 218j, 32 + 3j) == piece.firm, "it names another firm"

    panel = WinnersPanel(race)
    panel.check_walls()
    panel.check_name()
    for fan in (panel.blue, panel.orange):
        check_fan(fan, stairs, piece, MARGIN)

    way_in, way_out = poses_of(panel.blue, piece), poses_of(panel.orange, piece)
    check_way_up(stairs, piece.outline, way_in + [panel.pose] + way_out)
    return check_directions(answer, stairs, piece, way_in, panel.pose, way_out)


def check_answer(race):
    """Returns whether the winner reverses."""
    for panel in losers_panels(race):
        check_loser(race.stairs, panel)
    return check_winner(race)
