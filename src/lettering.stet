// Capital letters made of single strokes, since a plotter has no fonts.
import ./art { Art }
import ./geometry { Point, point }

pub type Align = left | center

// A glyph is drawn on a grid that's 4 wide and 6 high. Each word is a stroke, and each pair of
// digits is one of its points: x, and then y from the top.
table glyph(letter: Char) -> Str? {
  ' '  => ""
  'A'  => "062046 1434"
  'B'  => "00304142334445360600 0333"
  'C'  => "4130100105163645"
  'D'  => "00304145360600"
  'E'  => "40000646 0333"
  'F'  => "400006 0333"
  'G'  => "41301001051636454323"
  'H'  => "0006 4046 0343"
  'I'  => "1030 2026 1636"
  'J'  => "404536160504"
  'K'  => "0006 4004 1346"
  'L'  => "000646"
  'M'  => "0600234046"
  'N'  => "06004640"
  'O'  => "103041453616050110"
  'P'  => "06003041423303"
  'Q'  => "103041453616050110 2447"
  'R'  => "06003041423303 2346"
  'S'  => "413010010213334445361605"
  'T'  => "0040 2026"
  'U'  => "000516364540"
  'V'  => "002640"
  'W'  => "0016223640"
  'X'  => "0046 4006"
  'Y'  => "002340 2326"
  'Z'  => "00400646"
  '0'  => "103041453616050110 3214"
  '1'  => "112026 1636"
  '2'  => "01103041420646"
  '3'  => "01103041423323 334445361605"
  '4'  => "36300444"
  '5'  => "400003334445361605"
  '6'  => "30100105163645443303"
  '7'  => "004016"
  '8'  => "13020110304142331304051636454433"
  '9'  => "16364541301001021343"
  '.'  => "2526"
  ','  => "2517"
  ':'  => "2122 2526"
  '!'  => "2023 2526"
  '\'' => "2021"
  '-'  => "1333"
  '?'  => "01103041422324 2526"
  '&'  => "4612112031320405162644"
  else => none
}

// In grid units, from the start of one letter to the start of the next.
const advance = 5.6

pub fn text_width(words: Str, height: F64) -> F64 {
  (F64(words.size - 1) * advance + 4.0) * height / 6.0
}

// The height at which the words are no wider than `width`, and no taller than `tallest`.
pub fn height_to_fit(words: Str, width: F64, tallest: F64) -> F64 {
  min(tallest, width / text_width(words, 1.0))
}

// Pens blot on writing that's under 2 mm tall. The rest is for the sheet's rounding.
const least_height = 2.01

// Writes one line that shrinks to fit `width`, but runs over that rather than get small enough to
// blot.
pub fn caption(words: Str, at: Point, width: F64, tallest: F64) -> Art {
  text(words, at, max(least_height, height_to_fit(words, width, tallest)))
}

// Writes a line that fits `width`, or two small ones if it would have to shrink enough to blot.
// Those take up under 6 mm together.
pub fn label(words: Str, at: Point, width: F64, tallest: F64) -> Art {
  height = height_to_fit(words, width, tallest)
  if height >= least_height { return text(words, at, height) }

  columns = ((width * 6.0 / least_height - 4.0) / advance + 1.0).floor().to_int()
    else panic("a width isn't finite")
  (first, second) = two_lines(words, columns)
  var art = text(first, at - point(0.0, 1.45), least_height)
  art.add(text(second, at + point(0.0, 1.45), least_height))
  art
}

// Breaks at a space if it can. Otherwise the lines are staggered, so that they read as running on.
fn two_lines(words: Str, columns: Int) -> (Text, Text) {
  require words.size <= 2 * columns

  places = List.filled_by(words.size, i => i).sorted_by(i => (2 * i + 1 - words.size).abs())
  if places.first_where(i => words[i] == ' ' and i <= columns and words.size - i - 1 <= columns)
      is some(space) {
    return (words[..space], words[space + 1..])
  }

  hyphen =
    places.first_where(i => words[i] == '-' and i < columns and words.size - i - 1 <= columns)
  at = if hyphen is some(i) { i + 1 } else { words.size / 2 }
  (words[..at].pad_end(columns), words[at..].pad_start(columns))
}

// Writes one line in capitals, whose middle is level with `at`.
pub fn text(words: Str, at: Point, height: F64, align: Align = :center) -> Art {
  indent = match align {
    :left => 0.0
    :center => text_width(words, height) / 2.0
  }

  var grid = Art {}
  for i, letter in words.upper_ascii().char_list() {
    strokes = glyph(letter) else panic("there's no glyph for {letter}")
    for stroke in strokes.words() {
      grid.path(stroke.bytes.chunks(2).map(pair => {
        point(F64(pair[0] - '0') + F64(i) * advance, F64(pair[1] - '0') - 3.0)
      }))
    }
  }

  grid.mapped(p => p * (height / 6.0) + at - point(indent, 0.0))
}
