"""The wardrobes as a player would cut them out, with what's written on them."""
from collections import namedtuple

from reading import read_line
from shapes import area, corners, height, middle, rubber_band, width, within

CORNICE, FEET = 14, 7  # Their heights in mm.

# The outline and the black lines on it are upright, with the origin in the middle of the body.
Piece = namedtuple("Piece", "letter firm outline lines")
Size = namedtuple("Size", "paper height box band")


def body_of(piece):
    """Where the cornice ends, and where the feet begin."""
    return CORNICE - height(piece.outline) / 2, height(piece.outline) / 2 - FEET


def read_piece(cut, black):
    """Checks that the letter and the firm on a piece are the ones in its caption, which is cut away."""
    low, high = corners(cut)
    letter, firm = read_line(black, complex(middle(cut).real, high.imag + 4), 31 + 2.5j).split(": ")

    # Every cornice is symmetrical, and the cut starts at the top left of the body.
    origin = complex(middle([p for p in cut if p.imag < low.imag + 0.02]).real, middle(cut).imag)
    outline = [p - origin for p in cut]
    lines = [[p - origin for p in s] for s in within(black, low, high)]
    badge = read_line(lines, (outline[0].imag - 3.2) * 1j, 2 + 2.5j)
    assert badge == letter, f"{letter} has {badge} on its badge"

    # The firm's name runs up the side.
    on_its_side = [[p * 1j for p in s] for s in lines]
    side = complex(outline[0].real + 4.65, (CORNICE - FEET) / 2)
    name = read_line(on_its_side, side * 1j, ((high - low).imag - CORNICE - FEET) / 2 - 3 + 2.5j)
    assert name == firm, f"the wardrobe of {firm} has {name} on its side"
    return Piece(letter, firm, outline, lines)


def read_pieces(sheet):
    pieces = [read_piece(cut, sheet["decoration-black"]) for cut in sheet["cut"]]
    assert [piece.letter for piece in pieces] == list("ABCDE")
    assert len({piece.firm for piece in pieces}) == 5, "a firm has two wardrobes"
    return pieces


def size_of(piece):
    cut = piece.outline
    return Size(area(cut), height(cut), height(cut) * width(cut), area(rubber_band(cut)))


def check_not_smallest(pieces, winner):
    """One and the same loser is smaller in all four ways, by the margins in NOTES.md."""
    big, sizes = size_of(winner), [size_of(piece) for piece in pieces]
    assert any(small.paper <= 0.95 * big.paper and small.height <= big.height - 6
               and small.box <= 0.97 * big.box and small.band <= 0.97 * big.band
               for small in sizes), f"no loser is plainly smaller than {winner.letter}: {sizes}"
