#!/usr/bin/env python3
"""Checks that a seed's single race, its short matches and its longer ones can all be played together."""
import subprocess
from pathlib import Path

from checker.match import check_match
from checker.program import command, save


def check_rounds_are_added():
    usual = save("11")
    single = usual.files()
    match = save("11", 3, folder=usual.folder)
    longer, shorter = match.files(), save("11", 2).files()
    assert single.items() <= longer.items(), "the stairs or the walls differ, or another file was touched"
    assert len(longer) == 4 + 7 and len(shorter) == 7
    assert [name for name in shorter if shorter[name] != longer[name]] == ["11-scores.svg"]

    def entry(race):
        return [(piece.letter, piece.firm, piece.outline) for piece in race.pieces], race.winner.letter

    assert entry(match.read_race(1)) == entry(usual.read_race()), "round 1 isn't the usual race"


def check_one_round():
    check_match(save("5", 1))


def check_no_seed():
    picked = save(None, 1)
    assert picked.files() == save(picked.seed, 1).files()


def check_last_sheet_blocked():
    Path("blocked/11-scores.svg").mkdir(parents=True)
    Path("blocked/11-scores.svg/note").write_text("in the way\n")
    outcome = subprocess.run(command("11", 2, folder="blocked"), capture_output=True, text=True)
    assert (outcome.returncode, outcome.stdout) == (1, "") and "11-scores.svg" in outcome.stderr
    assert Path("blocked/11-scores.svg/note").read_text() == "in the way\n"


if __name__ == "__main__":
    check_rounds_are_added()
    check_one_round()
    check_no_seed()
    check_last_sheet_blocked()
