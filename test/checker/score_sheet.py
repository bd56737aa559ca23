"""Checks the score sheet's table and its rules."""
from .reading import read_line
from .shapes import within

RULES = ("Whoever gets a wardrobe all the way out scores 1 point. "
         "Whoever won the last round counts to three before grabbing. "
         "Most points wins. A tie goes to whichever of the tied players scored last.")


def check_scores(sheet, rounds):
    assert "cut" not in sheet
    black, everything = sheet["decoration-black"], sum(sheet.values(), [])
    ruled = [s for s in black if len(s) == 2 and abs(s[1] - s[0]) > 15]
    xs = sorted(a.real for a, b in ruled if a.real == b.real)
    ys = sorted(a.imag for a, b in ruled if a.imag == b.imag)
    assert ruled == ([[complex(x, ys[0]), complex(x, ys[-1])] for x in xs]
                     + [[complex(xs[0], y), complex(xs[-1], y)] for y in ys]), "the table isn't a whole grid"
    assert all(b - a >= 15 for lines in (xs, ys) for a, b in zip(lines, lines[1:])), "a box is too small"
    assert xs[1] - xs[0] >= 50, "there's no room for a name"

    labels = [read_line(sheet["decoration-blue"], complex(a + b, ys[0] + ys[1]) / 2, complex(b - a, ys[1] - ys[0]) / 2)
              for a, b in zip(xs, xs[1:])]
    assert labels == ["PLAYER", *"123456"[:rounds], "TOTAL"], labels
    assert len(ys[2:]) == 5, "there aren't five rows below the labels"
    assert all(s in ruled for s in within(everything, ys[1] * 1j, 210 + ys[-1] * 1j)), "a row isn't blank"

    printed = " ".join(read_line(black, complex(105, 229 + 10 * i), 95 + 3j) for i in range(4))
    assert printed == RULES.upper(), printed
