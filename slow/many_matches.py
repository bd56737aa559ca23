#!/usr/bin/env python3
"""Times and checks six-round matches on 31 seeds, and races a later round of every third.

Set PROGRAM to the built program's full path. It takes about a quarter of an hour.
"""
import os
import statistics
import sys
import tempfile
import time
from pathlib import Path

sys.path.insert(0, str(Path(__file__).resolve().parent.parent / "test"))
from checker.match import check_match
from checker.program import save
from checker.racing import check_losers, check_race

if __name__ == "__main__":
    seconds, reversing, repeats = [], [], []
    with tempfile.TemporaryDirectory() as folder:
        os.chdir(folder)
        for i, seed in enumerate(map(str, [*range(30), 2 ** 63 - 1])):
            start = time.monotonic()
            match = save(seed, 6)
            seconds.append(time.monotonic() - start)
            print(f"seed {seed}: {seconds[-1]:.1f} s", flush=True)
            letters, reverses = check_match(match)
            assert sum(reverses) > 3, f"most of its winners don't reverse: {reverses}"
            reversing += reverses
            repeats += [a == b for a, b in zip(letters, letters[1:])]
            if i % 3 == 0:
                race = match.read_race(2 + i % 5)
                check_race(race)
                check_losers(race)

    print(f"seeds 0 to 29 usually take {statistics.median(seconds[:30]):.1f} s, and at worst {max(seconds[:30]):.1f} s")
    print(f"{sum(reversing)} of {len(reversing)} winners reverse")
    print(f"the same letter wins again {sum(repeats)} times in {len(repeats)}")
    assert statistics.median(seconds) < 30
    assert not all(reversing) and 0.1 < statistics.mean(repeats) < 0.3
