"""Checks every sheet of a match, without racing its losers."""
import re
from concurrent.futures import ProcessPoolExecutor

from .answer_sheet import check_answer, headline
from .pieces import check_not_smallest, check_round_mark, look_of
from .score_sheet import check_scores


def check_round(match, number):
    """Returns the wardrobes' looks, the winner's letter, and whether it reverses."""
    for name in ("wardrobes", "answer"):
        title = re.search("<title>(.*)</title>", match.path(name, number).read_text())[1]
        assert f"round {number} " in title, title

    sheet = match.read_sheet("wardrobes", number)
    heights = [check_round_mark(sheet, cut, number) for cut in sheet["cut"]]
    assert max(heights) - min(heights) < 0.025, "the marks differ by more than the sheet's rounding"

    stairs, pieces, answer = match.read_race(number)
    looks = [look_of(piece) for piece in pieces]
    assert len({cornice for cornice, _, _ in looks}) == 5, "two wardrobes in a round have the same cornice"
    [named] = (piece for piece in pieces if piece.letter == headline(answer)[0])
    check_not_smallest(pieces, named)
    return looks, named.letter, check_answer(answer, stairs, pieces, named)


def check_match(match):
    """Checks a match that has been saved. Returns the winners' letters, and whether each reverses."""
    check_scores(match.read_sheet("scores"), match.rounds)
    with ProcessPoolExecutor(4) as pool:
        looks, letters, reverses = zip(*pool.map(check_round, [match] * match.rounds, match.numbers()))
    assert len(set(sum(looks, []))) == 5 * match.rounds, f"a wardrobe comes back: {looks}"
    return letters, reverses
