#!/usr/bin/env python3
"""Measures how much of each name is in the answer's drawings, on races where starbursts land on names."""
from checker.answer_sheet import check_answer
from checker.panels import WinnersPanel, losers_panels
from checker.program import save


def shares_of_names(seed, names):
    """Returns the winner's firm, and how much of each firm's name is in its drawing. It checks the captions too."""
    race = save(seed, firms=names).read_race()
    check_answer(race)
    panels = [WinnersPanel(race), *losers_panels(race)]
    return race.winner.firm, {panel.piece.firm: panel.share_of_name() for panel in panels}


if __name__ == "__main__":
    _, shares = shares_of_names("18", ["Joanna", "Anna", "Ada & Co.", "Bob's Vans", "Christopher"])
    assert shares["JOANNA"] == shares["ANNA"] == 0 and set(shares.values()) == {0, 1}, shares

    winner, shares = shares_of_names("5", ["Joanna", "Anna", "Roberta", "Bert", "Christopher"])
    assert winner == "ANNA" and shares["ANNA"] == 1 and shares["CHRISTOPHER"] == 0, shares
