#!/usr/bin/env python3
"""Checks that each loser really stops where the answer draws its starbursts. Its arguments are the seeds to try."""
import sys

from checker.racing import check_losers
from cut_out_and_race import cut_out


def check_seed(seed):
    print(f"seed {seed}", flush=True)
    check_losers(*cut_out(seed))


if __name__ == "__main__":
    for each in sys.argv[1:] or ("2", "9", "16"):
        check_seed(each)
