// These tests read and scroll the two pages. The arithmetic's wording is in worksheet.tests.
import ./player { arithmetic_lines, down, go_to, play, screen_after, single_spaced, solving_keys }

// Returns the words inside the page's panel, without its border or its scroll bar.
fn panel_words(screen: Str) -> Text {
  single_spaced(screen.lines()[2..22].join(" ").replace("│", " ").replace("┃", " "))
}

test "the rules say which deeds nest, and scroll to their end in 80 by 24" {
  rules = panel_words(screen_after("?"))
  expect rules.contains("Neighbors meet at a line or overlap in part, on paper.")
  expect rules.contains("A deed that on paper lies wholly inside another is always sold alone")
  expect rules.contains("press t to go to a practice tract")
  expect rules.contains("These rules are simplified")

  scrolled = panel_words(screen_after("?" + down + down))
  expect scrolled.contains(
    "simplified For one, a subdivision shares ground that it lost to an earlier"
  )
  expect scrolled.contains("possession and local law.")
}

test "without scrolling, the rules tell of rounding and of the odd hundredth" {
  expect panel_words(screen_after("?")).contains(
    "Shares are rounded to the hundredth. When they don't add up, a lot gains or loses a "
      + "hundredth, which can move a line onto a marker."
  )
}

test "the arithmetic is for the player's own arrangement, and scrolls to its end" {
  expect screen_after("w").contains("misses a marker")
    and screen_after("w").contains("Sale 1: Ames")
  expect screen_after("lw").contains("your solution")
    and screen_after("lw").contains("Sale 1: Bell")
  expect screen_after("lw" + down.repeat(20)).contains("on the line between Ames and Bell")
}

const page_up = "\x1b[5~"
const page_down = "\x1b[6~"

test "the arithmetic scrolls by a page, and opens again at its top" {
  expect panel_words(screen_after("lw")).starts_with("The tract Measured")

  keys = "lw" + page_down
  expect panel_words(screen_after(keys))
    .ends_with("Iron pipe at 108.40: on the line between Ames and Bell")
  expect screen_after(keys + each(page_up, "ww")) == screen_after("lw")
}

fn keys_to_each_solution() -> Text {
  number = each(1..=solving_keys.size)
  go_to(number) + solving_keys[number - 1]
}

// Returns the headings and lines that the worksheet writes for what these keys arrange.
fn worksheet_lines(keys: Str) -> List<Text> {
  (app, _) = play(keys)
  sections = worksheet.work_out(app.attempt().exercise, app.attempt().arrangement)
  sections.flat_map(section => [section.heading] + section.lines).map(line => copy line.trim())
}

test "a large window shows all of each solution's arithmetic, in order" {
  keys = keys_to_each_solution()
  expect arithmetic_lines(keys) == worksheet_lines(keys)
}

test "every line of each solution's arithmetic can be scrolled into view" {
  keys = keys_to_each_solution() + "w"
  views = List.filled_by(80, rows => panel_words(screen_after(keys + down.repeat(rows))))
  for line in worksheet_lines(keys) { expect views.any(shown => shown.contains(line)) }
}

test "the board's keys do nothing behind another page" {
  expect screen_after("?").contains("Earlier deeds are satisfied first")
  expect screen_after(each("wlnw", "?ln?", "wln\r", "?ln\x1b")) == screen_after("")
}

test "t does nothing behind another page" {
  expect screen_after(each("wt", "?t") + "\r") == screen_after("")
}
