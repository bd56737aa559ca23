"""Reads the saved sheets, and checks what has to hold of each whatever the race."""
import re
from collections import namedtuple
from xml.etree import ElementTree

from .pieces import read_pieces
from .reading import read_line
from .shapes import along, corners, edges, within
from .staircase import Staircase

SVG = "{http://www.w3.org/2000/svg}"


def read_layers(file):
    """Returns each layer's strokes, once it has checked that there's nothing but strokes."""
    root = ElementTree.parse(file).getroot()
    assert (root.get("width"), root.get("height"), root.get("viewBox")) == ("210mm", "297mm", "0 0 210 297")
    assert root[0].tag == SVG + "title"
    layers = {}
    for group in root[1:]:
        layer = group.get("id")
        assert group.tag == SVG + "g" and group.get("fill") == "none" and layer not in layers
        assert layer == "cut" or layer.startswith("decoration-")
        layers[layer] = []
        for path in group:
            assert path.tag == SVG + "path" and list(path.attrib) == ["d"]
            assert re.fullmatch(r"M[\d.]+ [\d.]+(L[\d.]+ [\d.]+)+" + "Z" * (layer == "cut"), path.get("d"))
            stroke = [complex(float(x), float(y)) for x, y in re.findall(r"([\d.]+) ([\d.]+)", path.get("d"))]
            assert all(9 <= p.real <= 201 and 9 <= p.imag <= 288 for p in stroke), "a stroke is off the page"
            layers[layer].append(stroke)
    assert len({group.get("stroke") for group in root[1:]}) == len(layers), "two layers share a pen"
    return layers


def check_cuts_are_apart(layers):
    """No other stroke, whether it decorates or cuts, comes within 1 mm of a cut."""
    squares = {}
    for index, cut in enumerate(layers["cut"]):
        for p in along(edges(cut), 0.25):
            for step in (x + y * 1j for x in (-1, 0, 1) for y in (-1, 0, 1)):
                squares.setdefault(complex(p.real // 1, p.imag // 1) + step, []).append((index, p))
    for layer, strokes in layers.items():
        for own, stroke in enumerate(strokes):
            for p in along(zip(stroke, stroke[1:]), 0.25):
                for index, q in squares.get(complex(p.real // 1, p.imag // 1), []):
                    assert abs(p - q) > 0.98 or (layer, own) == ("cut", index), f"{layer} is on a cut at {p}"


def check_rules(black, walls):
    """The players are told to run the race that's checked. A loser's nose can reach the word FINISH."""
    words = [s for s in within(black, 32j, 210 + 280j) if s[:-1] not in walls]
    low, high = corners(sum(words, []))

    # The lines below the heading are 3 mm high and 7.5 mm apart.
    count = round((high - low).imag / 7.5) - 1
    centers = [complex((low + high).real / 2, high.imag - 1.5 - 7.5 * i) for i in range(count)]
    rules = " ".join(read_line(words, center, 40 + 3j) for center in reversed(centers))
    for rule in ("FLAT", "IN AT START", "ALL THE WAY OUT PAST FINISH", "NO LIFTING OR BENDING"):
        assert rule in rules, f"the rules don't say {rule!r}: {rules}"


class Race:
    """A race's two sheets, and its stairs. `winner` is the piece that the answer names, which check_race puts to the test."""

    def __init__(self, stairs, wardrobes, answer):
        self.stairs, self.wardrobes, self.answer = stairs, wardrobes, answer
        self.pieces = read_pieces(wardrobes)
        assert len(self.pieces) == 5
        headline = read_line(answer["decoration-black"], 169 + 208j, 32 + 4j)
        [self.winner] = (piece for piece in self.pieces if headline == f"{piece.letter} WENT UP!")
        self.losers = [piece for piece in self.pieces if piece is not self.winner]


class Saved(namedtuple("Saved", "folder seed rounds")):
    """The sheets of one run. A single race has None for `rounds`, and for the `number` of its round."""

    def numbers(self):
        return range(1, self.rounds + 1) if self.rounds else [None]

    def path(self, name, number=None):
        return self.folder / (f"{self.seed}-round-{number}-{name}.svg" if number else f"{self.seed}-{name}.svg")

    def paths(self):
        """Its files, in the order that they should be listed."""
        races = [self.path(name, number) for number in self.numbers() for name in ("wardrobes", "answer")]
        return [self.path("stairs"), self.path("walls"), *races] + ([self.path("scores")] if self.rounds else [])

    def files(self):
        """The bytes of each file in the folder, whichever run saved it."""
        return {path.name: path.read_bytes() for path in self.folder.iterdir()}

    def read_sheet(self, name, number=None):
        """Returns a sheet's layers, once it has checked that its heading says which sheet it is."""
        sheet = read_layers(self.path(name, number))
        heading = f"NO. {self.seed} - " + (f"ROUND {number} - " if number else "") + f"THE {name.upper()}"
        assert read_line(sheet["decoration-blue"], 105 + 25.5j, 95 + 3j) == heading
        return sheet

    def read_stairs(self):
        floor, wall_sheet = self.read_sheet("stairs"), self.read_sheet("walls")
        assert "cut" not in floor
        check_cuts_are_apart(wall_sheet)
        walls = wall_sheet["cut"]
        assert len(walls) == 2
        assert all(wall + wall[:1] in floor["decoration-black"] for wall in walls), "the glue guide is wrong"
        check_rules(floor["decoration-black"], walls)
        stairs = Staircase(walls)
        for flight, sign in ((stairs.lower, "START"), (stairs.upper, "FINISH")):
            assert read_line(floor["decoration-orange"], flight.place([17])[0], 15 + 3j) == sign
        return stairs

    def read_race(self, number=None):
        """Reads a single race, or one round."""
        wardrobes, answer = self.read_sheet("wardrobes", number), self.read_sheet("answer", number)
        assert "cut" not in answer
        check_cuts_are_apart(wardrobes)
        return Race(self.read_stairs(), wardrobes, answer)
