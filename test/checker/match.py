"""Checks every sheet of a match, without racing its losers."""
import re
from concurrent.futures import ProcessPoolExecutor

from .answer_sheet import check_answer
from .pieces import check_not_smallest, check_round_mark, look_of
from .score_sheet import check_scores


def check_round(match, number):
    """Returns the wardrobes' looks, the winner's letter, and whether it reverses."""
    for name in ("wardrobes", "answer"):
        title = re.search("<title>(.*)</title>", match.path(name, number).read_text())[1]
        assert f"round {number} " in title, title

    race = match.read_race(number)
    heights = [check_round_mark(race.wardrobes, cut, number) for cut in race.wardrobes["cut"]]
    assert max(heights) - min(heights) < 0.025, "the marks differ by more than the sheet's rounding"

    looks = [look_of(piece) for piece in race.pieces]
    assert len({cornice for cornice, _, _ in looks}) == 5, "two wardrobes in a round have the same cornice"
    check_not_smallest(race)
    return looks, race.winner.letter, check_answer(race)


def check_match(match):
    """Checks a match that has been saved. Returns the winners' letters, and whether each reverses."""
    check_scores(match.read_sheet("scores"), match.rounds)
    with ProcessPoolExecutor(4) as pool:
        looks, letters, reverses = zip(*pool.map(check_round, [match] * match.rounds, match.numbers()))
    assert len(set(sum(looks, []))) == 5 * match.rounds, f"a wardrobe comes back: {looks}"
    return letters, reverses
