#!/usr/bin/env python3
"""Makes the checks of cut_out_and_race.py on a seed whose winner goes in cornice first, and reverses.

It's a script of its own so that no script runs for long. With this seed too, that one takes over a minute.
"""
from checker.program import save
from checker.racing import check_race

if __name__ == "__main__":
    assert check_race(save("4").read_race()), "pick a seed of this kind again"
