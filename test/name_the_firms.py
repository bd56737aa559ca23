#!/usr/bin/env python3
"""Reads named firms back from the sheets, and checks that nothing but their lettering differs from the usual ones."""
from concurrent.futures import ProcessPoolExecutor

from checker.answer_sheet import check_answer
from checker.panels import LOSERS_CORNERS
from checker.pieces import check_round_mark
from checker.program import save
from checker.shapes import corners, within

LONGEST = ["Wolfeschlegelsteinhausenberger", "Quick, Quiet, Quaint, Quirky Q", "-Mrs Featherstone-Cholmondeley",
           "'The Very Best Movers In Town'", "W" * 30]

# A seed, how many rounds, and the names.
PARTIES = [
    ("5", 3, LONGEST),
    ("11", None, ["Ada & Co.", "  Bob's   Vans "]),
    ("23", None, ["Up, Up!", "No. 9", "Who Dunnit?", "Jo-Jo", "Plan: B"]),
    ("23", 2, ["Ada & Co."]),
    ("5", None, ["van winkle"]),
    ("5", None, ["7", "--out", "Nineteen Letters Co", "Twenty Letters & Co."]),
]


def without_names(sheet, places):
    """All of a sheet but the black strokes that are wholly inside some rectangles."""
    names = [s for low, high in places for s in within(sheet["decoration-black"], low, high)]
    return {**sheet, "decoration-black": [s for s in sheet["decoration-black"] if s not in names]}


def read_round(saved, number):
    """Checks a race's two sheets. Returns its firms, and all that naming them mustn't change."""
    race = saved.read_race(number)
    check_answer(race)

    on_wardrobes = []
    for cut in race.wardrobes["cut"]:
        if number:
            check_round_mark(race.wardrobes, cut, number)
        low, high = corners(cut)
        caption = complex((low + high).real / 2, high.imag + 4)
        on_wardrobes += [(caption - 31 - 2j, caption + 31 + 2j),
                         (cut[0] + 1.7 + 3j, complex(cut[0].real + 7.6, high.imag - 10))]

    # check_answer has found each wardrobe's own strokes in its panel.
    on_answer = [(11 + 33j, 135 + 196j), (138 + 215j, 200 + 221j)] + [(c - 1, c + 61 + 74j) for c in LOSERS_CORNERS]
    rest = without_names(race.wardrobes, on_wardrobes), without_names(race.answer, on_answer)
    return [piece.firm for piece in race.pieces], rest


def check_party(seed, rounds, names):
    usual, named = save(seed, rounds), save(seed, rounds, names)
    usual_files, named_files = usual.files(), named.files()
    for name in usual_files:
        assert (named_files[name] == usual_files[name]) != name.endswith(("wardrobes.svg", "answer.svg")), name

    mine = [" ".join(name.upper().split()) for name in names]
    for number in usual.numbers():
        (usual_firms, usual_rest), (firms, rest) = read_round(usual, number), read_round(named, number)
        assert rest == usual_rest, f"seed {seed}: more than the names has changed"
        assert firms[:len(mine)] == mine, firms
        for was, firm in list(zip(usual_firms, firms))[len(mine):]:
            assert firm not in mine and (firm == was) != (was in mine), firms


if __name__ == "__main__":
    with ProcessPoolExecutor(3) as pool:
        list(pool.map(check_party, *zip(*PARTIES)))
