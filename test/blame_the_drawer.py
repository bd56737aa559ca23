#!/usr/bin/env python3
"""Reads the blame for losers whose open drawers look innocent where they wedge. All but the last are at fault."""
from concurrent.futures import ProcessPoolExecutor

from checker.answer_sheet import check_answer, parts_at
from checker.panels import losers_panels
from checker.program import save

# A seed, a loser, the part that gets the blame, and whether it's near enough to a wall to have a starburst.
CASES = [("101", "B", "DRAWER", True), ("3", "C", "DRAWER", True), ("2", "E", "DRAWER", True),
         ("99", "A", "DRAWER", False), ("9", "B", "FEET", True)]


def check_case(seed, letter, part, has_burst):
    race = save(seed).read_race()
    check_answer(race)

    [panel] = (each for each in losers_panels(race) if each.piece.letter == letter)
    assert panel.blamed == part, f"seed {seed}: {letter} is blamed on its {panel.blamed}"
    has_one = any(part in parts_at(panel.piece, panel.pose.local(p)) for p in panel.burst_centers)
    assert has_one == has_burst, f"seed {seed}"


if __name__ == "__main__":
    with ProcessPoolExecutor(2) as pool:
        list(pool.map(check_case, *zip(*CASES)))
