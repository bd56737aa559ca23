// The firms' names that are given on the command line.

// They're tidied and in capitals, as they'll be lettered. The first is wardrobe A's.
pub type OwnFirms { pub readonly names: List<Text> = [] }
  claim @names.size <= 5
  claim every name in @names { 1 <= name.size <= 30 }
  claim every i, name in @names {
    every j in 0..i { not read_alike(name, @names[j]) }
  }

pub spec fn read_alike(one: Str, other: Str) -> Bool { one.upper_ascii() == other.upper_ascii() }

pub table Problem | message: LogLine {
  too_many        | "--firm can be given five times at most"
  bad_character   | "--firm takes only A to Z, digits, spaces and . , : ! ' - ? &"
  says_nothing    | "--firm needs at least one letter or digit"
  too_long        | "--firm takes 30 characters at most"
  repeated        | "--firm has two names that read the same in capitals"
}

pub fn read(given: [Text]) -> OwnFirms {
  if given.size > 5 { fail Problem.too_many }
  var names = List<Text>()
  for typed in given {
    name = read_name(typed)
    if names.has(name) { fail Problem.repeated }
    names.push(name)
  }

  OwnFirms { names }
}

fn read_name(typed: Str) -> Text {
  name = typed.split(' ').filter(word => not word.is_empty()).join(" ").upper_ascii()
  if not name.bytes.all(c => is_letter_or_digit(c) or " .,:!'-?&".has(c)) {
    fail Problem.bad_character
  }

  if not name.bytes.any(c => is_letter_or_digit(c)) { fail Problem.says_nothing }
  if name.size > 30 { fail Problem.too_long }
  name
}

fn is_letter_or_digit(c: u8) -> Bool { c is 'A'..='Z' | '0'..='9' }
