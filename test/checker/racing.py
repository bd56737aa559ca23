"""Races the pieces that were cut out on the checker's own grid, which takes most of a minute for each race."""
from concurrent.futures import ProcessPoolExecutor

from .answer_sheet import check_answer
from .grid import gets_through
from .panels import losers_panels
from .pieces import check_not_smallest

MOST_CLIMB = 15  # From NOTES.md.


def check_race(race):
    """Just one piece gets through, and the answer is right about it. Returns whether it reverses."""
    stairs, pieces = race.stairs, race.pieces
    face_up = [piece.outline for piece in pieces]
    face_down = [[-p.conjugate() for p in outline] for outline in face_up]
    with ProcessPoolExecutor(4) as pool:
        too_small = list(pool.map(gets_through, [stairs] * 10, face_up + face_down, [-1.5] * 10))
    possible = [piece for i, piece in enumerate(pieces) if too_small[i] or too_small[i + 5]]
    assert len(possible) == 1, f"{len(possible)} wardrobes get through if they're cut too small"
    assert possible[0] is race.winner, "the answer names a loser"

    # The bitmaps' dots use up to 0.5 mm of the winner's 1.5 mm. check_answer holds it to all of that.
    assert gets_through(stairs, race.winner.outline, 1.0), "the winner jams if it's cut too big"
    check_not_smallest(race)
    return check_answer(race)


def check_losers(race):
    """No loser can be pushed well past where the answer draws it."""
    with ProcessPoolExecutor(4) as pool:
        pushes = {}
        for panel in losers_panels(race):
            # The extra 0.25 mm stops a piece from slipping between the bitmaps' dots.
            line = race.stairs.line_above(panel.pose.at, MOST_CLIMB)
            pushes[panel.piece.letter] = pool.submit(gets_through, race.stairs, panel.piece.outline, 0.25, line)
    for letter, push in pushes.items():
        assert not push.result(), f"{letter} gets well past where the answer says that it wedges"
