"""Reads lettering back from its pen strokes."""
from .shapes import along, corners, middle, segments, within

# A copy of the program's font. Each word is a stroke, and each pair of digits a point on a 4 by 6 grid.
FONT = {
    "A": "062046 1434", "B": "00304142334445360600 0333", "C": "4130100105163645", "D": "00304145360600",
    "E": "40000646 0333", "F": "400006 0333", "G": "41301001051636454323", "H": "0006 4046 0343",
    "I": "1030 2026 1636", "J": "404536160504", "K": "0006 4004 1346", "L": "000646", "M": "0600234046",
    "N": "06004640", "O": "103041453616050110", "P": "06003041423303", "Q": "103041453616050110 2447",
    "R": "06003041423303 2346", "S": "413010010213334445361605", "T": "0040 2026", "U": "000516364540",
    "V": "002640", "W": "0016223640", "X": "0046 4006", "Y": "002340 2326", "Z": "00400646",
    "0": "103041453616050110 3214", "1": "112026 1636", "2": "01103041420646", "3": "01103041423323 334445361605",
    "4": "36300444", "5": "400003334445361605", "6": "30100105163645443303", "7": "004016",
    "8": "13020110304142331304051636454433", "9": "16364541301001021343", ".": "2526", ",": "2517",
    ":": "2122 2526", "!": "2023 2526", "'": "2021", "-": "1333", "?": "01103041422324 2526",
    "&": "4612112031320405162644",
}
GLYPHS = {letter: [[complex(int(x), int(y)) for x, y in zip(word[::2], word[1::2])] for word in words.split()]
          for letter, words in FONT.items()}
ADVANCE = 5.6


def starts_with(strokes, glyph):
    left = (strokes[0][0] - glyph[0][0]).real
    return ([len(s) for s in strokes[:len(glyph)]] == [len(s) for s in glyph]
            and all(abs(p - left - q) < 0.3 for drawn, s in zip(strokes, glyph) for p, q in zip(drawn, s)))


def read_line(strokes, center, reach):
    """The level line of text in the rectangle from center - reach to center + reach, which holds nothing else."""
    line = within(strokes, center - reach, center + reach)
    assert line, f"nothing is written at {center}"

    # The tail of a Q or a comma hangs one unit below the rest.
    low, high = corners(sum(line, []))
    for units in (6, 7):
        unit = (high - low).imag / units
        if text := spell([[(p - low) / unit for p in s] for s in line]):
            assert round(6 * unit, 6) >= 2, f"{text} is small enough to blot"
            return text
    raise AssertionError(f"the text at {center} can't be read")


def spell(line):
    """What some strokes on the font's grid say, or None if they aren't all letters."""
    text, previous = "", 0
    while line:
        matches = [letter for letter, glyph in GLYPHS.items() if starts_with(line, glyph)]
        if not matches:
            return None
        letter = max(matches, key=lambda each: len(GLYPHS[each]))
        left = (line[0][0] - GLYPHS[letter][0][0]).real
        text += " " * (round((left - previous) / ADVANCE) - 1) + letter
        line, previous = line[len(GLYPHS[letter]):], left
    return text


def read_label(strokes, center, reach):
    """Reads one line, or two. Two that are centered have a space between them, and staggered ones run on."""
    label = within(strokes, center - reach, center + reach)
    if any(abs(p.imag - center.imag) < 0.06 for s in label for p in along(segments(s), 0.1)):
        return read_line(label, center, reach)

    lines = [[s for s in label if (s[0].imag > center.imag) == is_lower] for is_lower in (False, True)]
    first, second = (middle(sum(line, [])).real for line in lines)
    return ("" if second - first > 0.7 else " ").join(read_line(line, center, reach) for line in lines)
