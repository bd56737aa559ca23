#!/usr/bin/env python3
"""Checks the sheets that $PROGRAM saves, and races the shapes that their red lines would cut out.

It shares no code with the program, but knows its font and page layout. Its arguments are the seeds to try.
"""
import sys

from checker.program import save
from checker.racing import check_race


def check_seed(seed):
    """Returns whether the winner reverses."""
    print(f"seed {seed}", flush=True)
    return check_race(save(seed).read_race())


if __name__ == "__main__":
    if sys.argv[1:]:
        for each in sys.argv[1:]:
            check_seed(each)
    else:
        # One winner reverses after going in feet first, and one swings straight around.
        assert [check_seed(each) for each in ("3", "9")] == [True, False], "pick seeds of each kind again"
