#!/usr/bin/env python3
"""Checks every sheet of a six-round match. It doesn't race the losers, which race_a_late_round.py does."""
from checker.match import check_match
from checker.program import save

if __name__ == "__main__":
    # About half of the winners on these stairs would keep going, as the first does.
    _, reverses = check_match(save("9", 6))
    assert reverses == (False, True, True, True, True, True), reverses
