#!/usr/bin/env python3
"""Makes the checks of cut_out_and_race.py on a seed whose winner goes in cornice first, and reverses."""
from cut_out_and_race import check_seed

if __name__ == "__main__":
    assert check_seed("4"), "pick a seed of this kind again"
