// These tests type and paste at the prompt that t opens.
import extra/term_ui as ui
import ./app { App }
import ./helpers { all_numbers }
import ./player { go_to, play, render, right, screen_after, table_rows, title_after }

test "the prompt takes three digits, and Backspace erases one" {
  expect screen_after("t\x7f1234").contains("399: 123")
    and screen_after("t1234\x7f").contains("399: 12_")
  expect title_after("t1234" + each("\x7f", "\x08") + "5\r").starts_with("Tract 125")
  expect screen_after("t5\rt").contains("399: ___")
}

test "leading zeros don't count toward the three digits" {
  expect title_after("t" + each("0247", "2477", "0248\x7f7") + "\r").starts_with("Tract 247")
  expect title_after("t0100\r").starts_with("Tract 100")
  expect title_after("t" + each("007", "0007") + "\r").starts_with("The Chapel Lot")
}

test "a zero is an entry, and erasing it leads to the lowest unsolved tract again" {
  zero = screen_after("t0")
  expect zero.contains("399: 0__") and zero.contains("Enter go there")

  keys = each("t", "t0\x7f", "t0\x7f\x7f")
  empty = screen_after(keys)
  expect empty.contains("399: ___") and empty.contains("Enter lowest unsolved tract")
  expect title_after(keys + "\r").starts_with("Tract 100")
}

test "any other number is refused with both ranges, and changes nothing" {
  keys = "lt{each("0", "000", "0000", "11", "99", "400", "0400", "999")}\r"
  screen = screen_after(keys)
  expect screen.contains("Exercises are 1 to 10, and practice tracts are 100 to 399.")
  expect screen.contains("The Short Tract") and screen.contains("Solved")
  expect table_rows(screen) == ["1 ── Bell 80.00", "2 ── Ames 108.40"]
  expect table_rows(screen_after(keys + "u"))[0] == "1 ── Ames 120.00"

  next = each("u", "n", go_to(1))
  expect screen_after(keys + next) == screen_after("l" + next)
}

test "a refusal covers the hint, which is back after a change of exercise" {
  keys = "ht11\r" + each("", "ww", "ww??", "ww??t\x1b")
  var app = App.new(), session = ui.Session.new((80, 24))
  session.send_keys("\r" + keys)
  refused = render(edit session, edit app)
  expect refused.contains("No such number") and not refused.contains("Hint 1 of 2")

  session.send_keys("np")
  reopened = render(edit session, edit app)
  expect reopened.contains("Hint 1 of 2") and not reopened.contains("No such number")
}

test "the board's keys do nothing at the prompt, and Esc cancels it" {
  keys = "tl" + right + "nw" + each("", "?thr\t25") + "\x1b"
  expect play(keys) == play("")
}

test "q quits from the prompt" {
  var app = App.new(), session = ui.Session.new((80, 24))
  session.send_keys("\rt1q")
  _ = render(edit session, edit app)
  expect session.has_quit()
}

// What a terminal sends when this text is pasted.
fn pasted(text: Str) -> Text { "\x1b[200~{text}\x1b[201~" }

test "a paste's digits count at the prompt, and the rest of it doesn't" {
  keys = "t" + pasted("Tract 247" + each("\n", "\r", "\r\n"))
  expect screen_after(keys).contains("399: 247")
  expect title_after(keys + "\r").starts_with("Tract 247")
  expect title_after("t1" + pasted("q05") + "\r").starts_with("Tract 105")
}

test "any paste at the prompt does just what typing its digits would" (
  choices: List<u8>,
  other: Text,
) {
  set_time_limit(120s)
  parts = ["0", "1", "2", "7", "9", "q", "t", " ", "-", ".", "\r", "\n", "\x7f", "\x08", "é", "２"]
  text = choices.map(choice => parts[choice % parts.size]).join("") + other.replace("\x1b", "")
  digits = text.char_list().filter(char => char is '0'..='9').map(char => "{char}").join("")
  (before, after) = ("t" + each("", "3"), each("", "4\r"))
  expect play(before + pasted(text) + after) == play(before + digits + after)
}

test "a paste does nothing anywhere else" {
  page = each("", "?", "w")
  expect play(page + pasted("ln3q") + pasted(go_to(2)) + "\rl") == play(page + "\rl")
}

test "every number opens its own puzzle, typed or pasted, with leading zeros or without" {
  set_time_limit(120s)
  number = all_numbers[each(0..all_numbers.size)]
  var app = App.new(), session = ui.Session.new((80, 24))
  for digits in ["{number}", "0{number}", "0000{number}"] {
    for typed in 0..=digits.size {
      app.submit(if number == 1 { 2 } else { 1 })
      session.send_keys("t" + digits[..typed] + pasted(digits[typed..]) + "\r")
      _ = render(edit session, edit app)
      expect app.current == number
    }
  }
}

test "the prompt shows the number that Enter then tries" (choices: List<u8>) {
  var keys = "t", number: Int? = none
  for choice in choices.first_items(12) {
    digit = [0, 0, 0, 1, 2, 3, 7, 9].get(choice % 10) else {
      keys += "\x7f"
      number = if number is some(shown) and shown >= 10 { shown / 10 } else { none }
      continue
    }

    keys += if choice < 128 { "{digit}" } else { pasted("{digit}") }
    so_far = number else 0
    if so_far < 100 { number = 10 * so_far + digit }
  }

  expect screen_after(keys)
    .contains("399: " + (number.map(shown => "{shown}") else "").pad_end(3, '_'))

  var (expected, _) = play("")
  expected.submit(number)
  expect play(keys + "\r").0 == expected
}
