#!/usr/bin/env python3
"""Measures the saved wardrobes, to check that the winner isn't the smallest. Its arguments are the seeds to try."""
import sys

from checker.pieces import check_not_smallest
from checker.program import save


def check_seed(seed):
    print(f"seed {seed}", flush=True)
    check_not_smallest(save(seed).read_race())


if __name__ == "__main__":
    for each in sys.argv[1:] or ("5", "22", "66", "14"):
        check_seed(each)
