#!/usr/bin/env python3
"""Cuts out the last round of a match, races its wardrobes on the match's stairs, and pushes its losers."""
from checker.match import check_match
from checker.racing import check_losers, check_race
from checker.sheets import read_race, read_stairs
from play_a_match import save_match


def race_round(seed, number):
    stairs, (pieces, answer) = read_stairs(seed), read_race(seed, number)
    check_race(stairs, pieces, answer)
    check_losers(stairs, pieces, answer)


if __name__ == "__main__":
    save_match("23", 2)
    check_match("23", 2)
    race_round("23", 2)
