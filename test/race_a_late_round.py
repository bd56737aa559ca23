#!/usr/bin/env python3
"""Cuts out the last round of a match, races its wardrobes on the match's stairs, and pushes its losers."""
from checker.match import check_match
from checker.program import save
from checker.racing import check_losers, check_race

if __name__ == "__main__":
    match = save("23", 2)
    check_match(match)
    race = match.read_race(2)
    check_race(race)
    check_losers(race)
