#!/usr/bin/env python3
"""Reads the blame for losers whose open drawers look innocent where they wedge. All but the last are at fault."""
from concurrent.futures import ProcessPoolExecutor

from checker.answer_sheet import LOSERS_CORNERS, burst_centers, check_answer, headline, losers_panel, parts_at, read_blame
from checker.program import save

# A seed, a loser, the part that gets the blame, and whether it's near enough to a wall to have a starburst.
CASES = [("101", "B", "DRAWER", True), ("3", "C", "DRAWER", True), ("2", "E", "DRAWER", True),
         ("99", "A", "DRAWER", False), ("9", "B", "FEET", True)]


def check_case(seed, letter, part, has_burst):
    stairs, pieces, answer = save(seed).read_race()
    [winner] = (piece for piece in pieces if piece.letter == headline(answer)[0])
    check_answer(answer, stairs, pieces, winner)

    losers = [piece for piece in pieces if piece is not winner]
    [(piece, corner)] = (each for each in zip(losers, LOSERS_CORNERS) if each[0].letter == letter)
    blamed = read_blame(answer, corner)
    assert blamed == part, f"seed {seed}: {letter} is blamed on its {blamed}"
    panel = losers_panel(answer, stairs, corner)
    pose = panel.find_portrait(piece, panel.orange[::2])
    assert any(part in parts_at(piece, pose.local(p)) for p in burst_centers(panel)) == has_burst, f"seed {seed}"


if __name__ == "__main__":
    with ProcessPoolExecutor(2) as pool:
        list(pool.map(check_case, *zip(*CASES)))
