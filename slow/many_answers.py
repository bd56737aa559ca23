#!/usr/bin/env python3
"""Checks 200 seeds' sheets, and that most winners reverse but not all. Set PROGRAM to the built program's full path.

To save time it doesn't race the losers, which more_seeds.sh does. It takes about ten minutes.
"""
import os
import sys
import tempfile
from concurrent.futures import ProcessPoolExecutor
from pathlib import Path

sys.path.insert(0, str(Path(__file__).resolve().parent.parent / "test"))
from checker.answer_sheet import check_answer
from checker.pieces import check_not_smallest
from checker.program import save


def reverses(seed):
    try:
        race = save(str(seed)).read_race()
        check_not_smallest(race)
        return check_answer(race)
    except Exception as error:
        raise AssertionError(f"seed {seed}: {error}") from error


if __name__ == "__main__":
    with tempfile.TemporaryDirectory() as folder, ProcessPoolExecutor(4) as pool:
        os.chdir(folder)
        count = sum(pool.map(reverses, range(200)))
    print(f"{count} of 200 winners reverse")
    assert 170 <= count <= 190
