"""The wardrobes as a player would cut them out, with what's written on them."""
import math
from collections import namedtuple

from .reading import GLYPHS, read_label, read_line, starts_with
from .shapes import along, area, corners, depth, edges, gap, height, middle, rubber_band, segments, width, within

CORNICE, FEET = 14, 7  # Their heights in mm.

# The outline and the black lines on it are upright, with the origin in the middle of the body. `name` has
# just the lines that spell the firm.
Piece = namedtuple("Piece", "letter firm outline lines name")
Size = namedtuple("Size", "paper height box band")


def body_of(piece):
    """Where the cornice ends, and where the feet begin."""
    return CORNICE - height(piece.outline) / 2, height(piece.outline) / 2 - FEET


def read_piece(cut, black):
    """Checks that the letter and the firm on a piece are the ones in its caption, which is cut away."""
    low, high = corners(cut)
    letter, firm = read_line(black, complex(middle(cut).real, high.imag + 4), 31 + 2.5j).split(": ", 1)

    # Every cornice is symmetrical, and the cut starts at the top left of the body.
    origin = complex(middle([p for p in cut if p.imag < low.imag + 0.02]).real, middle(cut).imag)
    outline = [p - origin for p in cut]
    lines = [[p - origin for p in s] for s in within(black, low, high)]
    badge = read_line(lines, (outline[0].imag - 3.2) * 1j, 2 + 2.5j)
    assert badge == letter, f"{letter} has {badge} on its badge"

    # The firm's name runs up the side.
    on_its_side = [[p * 1j for p in s] for s in lines]
    side = complex(outline[0].real + 4.65, (CORNICE - FEET) / 2) * 1j
    reach = ((high - low).imag - CORNICE - FEET) / 2 - 3 + 3j
    label = read_label(on_its_side, side, reach)
    assert label == firm, f"the wardrobe of {firm} has {label} on its side"
    name = [[p * -1j for p in s] for s in within(on_its_side, side - reach, side + reach)]
    return Piece(letter, firm, outline, lines, name)


def read_pieces(sheet):
    pieces = [read_piece(cut, sheet["decoration-black"]) for cut in sheet["cut"]]
    assert [piece.letter for piece in pieces] == list("ABCDE")
    assert len({piece.firm for piece in pieces}) == 5, "a firm has two wardrobes"
    return pieces


def size_of(piece):
    cut = piece.outline
    return Size(area(cut), height(cut), height(cut) * width(cut), area(rubber_band(cut)))


def check_not_smallest(race):
    """One and the same loser is smaller in all four ways, by the margins in NOTES.md."""
    big, sizes = size_of(race.winner), [size_of(piece) for piece in race.losers]
    assert any(small.paper <= 0.95 * big.paper and small.height <= big.height - 6
               and small.box <= 0.97 * big.box and small.band <= 0.97 * big.band
               for small in sizes), f"no loser is plainly smaller than {race.winner.letter}: {sizes}"


def look_of(piece):
    """Its cornice, front and feet. Each kind of cornice or feet has its own number of corners."""
    top, bottom = body_of(piece)
    cornice = {10: "crown", 7: "pediment", 23: "bonnet", 27: "swan neck", 14: "battlements", 12: "stepped",
               22: "pagoda"}[sum(p.imag < top + 0.02 for p in piece.outline)]
    feet = {18: "bun", 12: "bracket", 10: "splayed", 6: "plinth",
            8: "peg"}[sum(p.imag > bottom - 0.02 for p in piece.outline)]
    return cornice, front_of(piece)[0], feet


def drawer_of(piece):
    """An open drawer's four corners, from the front and back to it. Only it has level edges on the body's front."""
    top, bottom = body_of(piece)
    return [p for a, b in edges(piece.outline) if a.imag == b.imag and top + 1 < a.imag < bottom - 1 for p in (a, b)]


def front_of(piece):
    """The kind of front, and a function that gives its point at any height, even behind an open drawer."""
    top, bottom = body_of(piece)
    half = -piece.outline[0].real
    side = [p for p in piece.outline if p.real > 0 and top + 0.02 < p.imag < bottom - 0.02]
    bows = [(p.imag, p.real - half) for p in side if p not in drawer_of(piece)[1:3]]
    if all(abs(bow) < 0.03 for _, bow in bows):
        return "flat", lambda y: complex(half, y)

    def fitted(curve):
        def shape(y):
            return curve((y - top) / (bottom - top))

        bulge = sum(bow for _, bow in bows) / sum(shape(y) for y, _ in bows)
        if all(abs(bow - bulge * shape(y)) < 0.05 for y, bow in bows):
            return lambda y: complex(half + bulge * shape(y), y)

    curves = {"bowed": lambda down: math.sin(math.pi * down),
              "pot-bellied": lambda down: math.sin(math.pi * down ** 2),
              "serpentine": lambda down: math.sin(math.tau * down) ** 2}
    [front] = ((name, point_at) for name, curve in curves.items() if (point_at := fitted(curve)))
    return front


def with_drawer_shut(piece):
    """The outline of a piece whose drawer is open, with its front carried on behind that."""
    drawer, (_, point_at) = drawer_of(piece), front_of(piece)
    at = piece.outline.index(drawer[1])
    behind = [point_at(p.imag) for p in along([(drawer[1], drawer[2])], 2)][1:]
    return piece.outline[:at] + behind + piece.outline[at + 2:]


def check_round_mark(sheet, cut, number):
    """Returns the mark's height. The firm's name runs up the side, so the mark has the only upright R."""
    strokes = within(sum((sheet[layer] for layer in sheet if layer != "cut"), []), *corners(cut))

    def begins_r(i):
        low, high = corners(strokes[i])
        return high.imag > low.imag and starts_with(
            [[(p - low) * 6 / (high - low).imag for p in s] for s in strokes[i:i + 2]], GLYPHS["R"])

    [first] = filter(begins_r, range(len(strokes)))
    mark = strokes[first:first + 2 + len(GLYPHS[str(number)])]
    low, high = corners(sum(mark, []))
    assert read_line(strokes, (low + high) / 2, (high - low) / 2 + 0.01 + 0.01j) == f"R{number}"
    assert (high - low).imag >= 2.5, "a round mark is too small"
    assert all(depth(cut, p) > 1 for s in mark for p in along(segments(s), 0.2)), "a round mark is near the cut"
    plate = [low, complex(high.real, low.imag), high, complex(low.real, high.imag)]
    assert all(gap(s, plate) > 0.35 for s in strokes if s not in mark), "a stroke touches a round mark"
    return (high - low).imag
