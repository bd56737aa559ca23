#!/usr/bin/env python3
"""Checks that a seed's single race, its short matches and its longer ones can all be played together."""
import os
import subprocess
from pathlib import Path

from checker.answer_sheet import headline
from checker.sheets import read_race
from checker.match import check_match
from play_a_match import save_match


def files_in(folder):
    return {path.name: path.read_bytes() for path in Path(folder).iterdir()}


def run(*args):
    return subprocess.run([os.environ["PROGRAM"], *args], capture_output=True, text=True)


def check_rounds_are_added():
    assert run("11", "--out", "sheets").stdout == "11-stairs.svg\n11-walls.svg\n11-wardrobes.svg\n11-answer.svg\n"
    single = files_in("sheets")
    save_match("11", 3)
    save_match("11", 2, "shorter")
    longer, shorter = files_in("sheets"), files_in("shorter")
    assert single.items() <= longer.items(), "the stairs or the walls differ, or another file was touched"
    assert len(longer) == 4 + 7 and len(shorter) == 7
    assert [name for name in shorter if shorter[name] != longer[name]] == ["11-scores.svg"]

    def entry(pieces, answer):
        return [(piece.letter, piece.firm, piece.outline) for piece in pieces], headline(answer)

    assert entry(*read_race("11", 1)) == entry(*read_race("11")), "round 1 isn't the usual race"


def check_one_round():
    save_match("5", 1)
    check_match("5", 1)


def check_no_seed():
    listed = run("--rounds", "1", "--out", "picked").stdout
    save_match(listed.split("-")[0], 1, "repeated")
    assert files_in("picked") == files_in("repeated")


def check_last_sheet_blocked():
    Path("blocked/11-scores.svg").mkdir(parents=True)
    Path("blocked/11-scores.svg/note").write_text("in the way\n")
    outcome = run("11", "--rounds", "2", "--out", "blocked")
    assert (outcome.returncode, outcome.stdout) == (1, "") and "11-scores.svg" in outcome.stderr
    assert Path("blocked/11-scores.svg/note").read_text() == "in the way\n"


if __name__ == "__main__":
    check_rounds_are_added()
    check_one_round()
    check_no_seed()
    check_last_sheet_blocked()
