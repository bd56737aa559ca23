#!/usr/bin/env python3
"""Measures how much of each name is in the answer's drawings, on races where starbursts land on names."""
from checker.answer_sheet import LOSERS_CORNERS, check_answer, headline, losers_panel, winners_panel
from checker.program import save


def shares_of_names(seed, names):
    """Returns the winner's firm, and how much of each firm's name is in its drawing. It checks the captions too."""
    stairs, pieces, answer = save(seed, firms=names).read_race()
    [winner] = (piece for piece in pieces if piece.letter == headline(answer)[0])
    check_answer(answer, stairs, pieces, winner)

    panel = winners_panel(answer, stairs)
    shares = {winner.firm: panel.share_of_name(winner, panel.find_portrait(winner))}
    for piece, corner in zip((piece for piece in pieces if piece is not winner), LOSERS_CORNERS):
        panel = losers_panel(answer, stairs, corner)
        shares[piece.firm] = panel.share_of_name(piece, panel.find_portrait(piece, panel.orange[::2]))
    return winner.firm, shares


if __name__ == "__main__":
    _, shares = shares_of_names("18", ["Joanna", "Anna", "Ada & Co.", "Bob's Vans", "Christopher"])
    assert shares["JOANNA"] == shares["ANNA"] == 0 and set(shares.values()) == {0, 1}, shares

    winner, shares = shares_of_names("5", ["Joanna", "Anna", "Roberta", "Bert", "Christopher"])
    assert winner == "ANNA" and shares["ANNA"] == 1 and shares["CHRISTOPHER"] == 0, shares
