"""Races the pieces that were cut out on the checker's own grid, which takes most of a minute for each race."""
from concurrent.futures import ProcessPoolExecutor

from .answer_sheet import LOSERS_CORNERS, check_answer, headline, losers_panel
from .grid import gets_through
from .pieces import check_not_smallest

MOST_CLIMB = 15  # From NOTES.md.


def check_race(stairs, pieces, answer):
    face_up = [piece.outline for piece in pieces]
    face_down = [[-p.conjugate() for p in outline] for outline in face_up]
    with ProcessPoolExecutor(4) as pool:
        too_small = list(pool.map(gets_through, [stairs] * 10, face_up + face_down, [-1.5] * 10))
    possible = [piece for i, piece in enumerate(pieces) if too_small[i] or too_small[i + 5]]
    assert len(possible) == 1, f"{len(possible)} wardrobes get through if they're cut too small"
    winner = possible[0]

    # The bitmaps' dots use up to 0.5 mm of the winner's 1.5 mm. check_answer holds it to all of that.
    assert gets_through(stairs, winner.outline, 1.0), "the winner jams if it's cut too big"
    check_not_smallest(pieces, winner)
    return check_answer(answer, stairs, pieces, winner)


def check_losers(stairs, pieces, answer):
    losers = [piece for piece in pieces if piece.letter != headline(answer)[0]]
    with ProcessPoolExecutor(4) as pool:
        pushes = {}
        for piece, corner in zip(losers, LOSERS_CORNERS, strict=True):
            panel = losers_panel(answer, stairs, corner)
            wedged = panel.find_portrait(piece, panel.orange[::2])

            # The extra 0.25 mm stops a piece from slipping between the bitmaps' dots.
            line = stairs.line_above(wedged.at, MOST_CLIMB)
            pushes[piece.letter] = pool.submit(gets_through, stairs, piece.outline, 0.25, line)
    for letter, push in pushes.items():
        assert not push.result(), f"{letter} gets well past where the answer says that it wedges"
