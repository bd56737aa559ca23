import ./geometry { point }
import ./lettering

test "names are tidied, and keep their order" {
  expect read(["Ada & Co.", "  Bob's   Vans "]).names == ["ADA & CO.", "BOB'S VANS"]
  expect read(["Up, Up!", "No. 9", "Who Dunnit?", "Jo-Jo", "Plan: B"]).names
    == ["UP, UP!", "NO. 9", "WHO DUNNIT?", "JO-JO", "PLAN: B"]
  expect read([]).names.is_empty()
}

test "a name has 1 to 30 characters once it's tidied" {
  expect read(["7", " The Very  Best Movers In Towns "]).names
    == ["7", "THE VERY BEST MOVERS IN TOWNS"]
  expect read(["  " + "w".repeat(15) + "   " + "w".repeat(14) + " "]).names[0].size == 30
  expect read(["The Very Best Movers In Town Co"]) fails :too_long
  expect read([each("", "   ", "?! - &")]) fails :says_nothing
}

expect read(["One", "Two", "Three", "Four", "Five", "Six"]) fails :too_many
expect read(["Ada  Ltd", "Bob", "ADA LTD "]) fails :repeated
expect read([each("Café Movers", "Ada\u{a0}Ltd", "Bob’s", "\tAda", "Ada\n")]) fails :bad_character

test "just the listed characters are taken, and each can be lettered" {
  c = Char(u8(each(0..128)))
  if "abcdefghijklmnopqrstuvwxyzABCDEFGHIJKLMNOPQRSTUVWXYZ0123456789 .,:!'-?&".contains("{c}") {
    [name] = read(["x{c}x"]).names else panic("one name was given")
    expect name == "X{c}X".upper_ascii()
    expect not lettering.text(name, point(0.0, 0.0), 3.0).strokes.is_empty()
  } else {
    expect read(["x{c}x"]) fails :bad_character
  }
}
