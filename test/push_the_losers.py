#!/usr/bin/env python3
"""Checks that each loser really stops where the answer draws its starbursts. Its arguments are the seeds to try."""
import sys

from checker.program import save
from checker.racing import check_losers


def check_seed(seed):
    print(f"seed {seed}", flush=True)
    check_losers(save(seed).read_race())


if __name__ == "__main__":
    for each in sys.argv[1:] or ("2", "9", "16"):
        check_seed(each)
