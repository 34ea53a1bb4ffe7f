import ./course
import ./helpers { actions_from_hint, notation }
import ./player {
  down, go_to, left, nest_next, play, render, right, screen_after, single_spaced, table_rows,
  title_after, up,
}
import ./worksheet

test "reordering the sales moves the shortage and matches the marker" {
  before = screen_after("")
  expect before.contains("80.00   68.40   -11.60") and before.contains("✗ Iron pipe at 108.40")
  expect not before.contains("Solved")

  after = screen_after(each("l", down + "e", up + "e"))
  expect after.contains("120.00  108.40   -11.60") and after.contains("✓ Iron pipe at 108.40")
  expect after.contains("Solved")
}

test "the arrows nest deeds into a subdivision and split it again" {
  keys = go_to(4) + down + right + down + right
  nested = screen_after(keys)
  expect ["1 ┬─ Avery", "├─ Birch", "▶   └─ Cobb", "Solved"].all(text => nested.contains(text))

  split = screen_after(keys + each(left, "u"))
  expect split.contains("2 ── Cobb") and not split.contains("Solved")
  expect screen_after(keys + "r").contains("3 ── Cobb")
}

// These keys open exercise 7, which lists Agnew, Baird, Chapel, Dove and Ellis, and select a deed.
const to_chapel = go_to(7) + down + down
const to_dove = to_chapel + down

test "Baird and Dove share a line, so they nest" {
  expect table_rows(screen_after(to_dove + "e" + right)) == [
    "1 ── Agnew 80.00",
    "2 ┬─ Baird 160.00",
    "└─ Dove 80.00",
    "3 ── Chapel 0.00",
    "4 ── Ellis 60.00",
  ]
}

test "a subdivision around the chapel is bracketed as one, and splits at Dove" {
  keys = to_chapel + "ee" + down + (down + right).repeat(3)
  nested = screen_after(keys)
  expect table_rows(nested) == [
    "1 ── Chapel 50.00",
    "2 ┬─ Agnew 71.85",
    "├─ Baird 143.71",
    "├─ Dove 71.85",
    "└─ Ellis 53.89",
  ]
  expect ["✗ Iron pin", "✓ Wall corner", "✗ Brass cap"].all(marker => nested.contains(marker))

  split = screen_after(keys + up + left)
  expect table_rows(split) == [
    "1 ── Chapel 50.00",
    "2 ┬─ Agnew 63.33",
    "└─ Baird 126.67",
    "3 ┬─ Dove 86.46",
    "└─ Ellis 64.84",
  ]
  expect split.contains("Solved")
}

test "Agnew and Dove aren't neighbors" {
  screen = screen_after(to_dove + "ee" + right)
  expect screen.contains("Only neighbors along the road can be nested.")
  expect table_rows(screen) == table_rows(screen_after(to_dove + "ee"))
}

test "the chapel lies inside Baird's deed, so it doesn't nest from above or below" {
  keys = each(to_chapel, to_dove, to_chapel + right + down) + right
  screen = screen_after(keys)
  expect ["2 ── Baird", "3 ── Chapel", "4 ── Dove"].all(row => screen.contains(row))
  expect screen.contains("Chapel's deed lies wholly inside Baird's, so it's always sold alone.")
  expect screen_after(keys + "u").contains("There's nothing to undo.")
}

test "the earliest sale points to the one below only if that can be nested" {
  expect screen_after(go_to(4) + right).contains("Select the one below, and nest that.")

  // There's no sale below, or it isn't a neighbor, or it's the chapel's.
  screen =
    screen_after(each(down + right, go_to(4) + down + "l" + up + up, to_chapel + "e" + up) + right)
  expect screen.contains("There's no sale above to nest with.")
  expect not screen.contains("Select the one below")
}

const solving_keys: List<Text> = [
  "l",
  "ll" + up + "e",
  "ll" + up + "e",
  nest_next + nest_next,
  "l" + down + nest_next,
  nest_next + nest_next + "l",
  nest_next + "l" + down + nest_next,
  nest_next + down + nest_next + "l",
  nest_next + "l" + down + nest_next + "ee",
  down + nest_next + nest_next + down + nest_next + "e",
]

test "the whole course can be solved with the keys, in one sitting" {
  count = each(1..=course.exercises.size)
  screen = screen_after(solving_keys[..count].join("n"))
  expect screen.contains("Solved") and screen.lines()[0].count("✓") == count
}

test "each exercise keeps its arrangement and its check mark" {
  expect screen_after("ln").contains("More or Less") and screen_after("ln").contains("✓  2  3")
  expect screen_after("lnp").contains("Solved")
  expect screen_after("p").contains("The Courthouse Fire")
}

test "a window that's too small says so" {
  expect screen_after("", size: each((79, 24), (80, 23))).contains("Enlarge")
  expect not screen_after("").contains("Enlarge")
  expect screen_after("p", size: (36, 40)).contains("Widen the window")
}

test "every exercise and hint fits in 80 by 24" {
  screen = screen_after(go_to(each(1..=10)) + "h".repeat(each(1..=3)))
  expect screen.contains("Hint") and screen.contains("q quit") and not screen.contains("…")
}

test "the arithmetic is for the player's own arrangement, and scrolls to its end" {
  expect screen_after("w").contains("misses a marker")
    and screen_after("w").contains("Sale 1: Ames")
  expect screen_after("lw").contains("your solution")
    and screen_after("lw").contains("Sale 1: Bell")
  expect screen_after("lw" + down.repeat(20)).contains("on the line between Ames and Bell")
}

// Returns the words inside the page's panel, without its border or its scroll bar.
fn panel_words(screen: Str) -> Text {
  single_spaced(screen.lines()[2..22].join(" ").replace("│", " ").replace("┃", " "))
}

test "every line of each solution's arithmetic can be scrolled into view" {
  number = each(1..=solving_keys.size)
  keys = go_to(number) + solving_keys[number - 1] + "w"
  views = List.filled_by(80, rows => panel_words(screen_after(keys + down.repeat(rows))))

  (app, _) = play(keys)
  for section in worksheet.work_out(app.attempt().exercise, app.attempt().arrangement) {
    for line in [section.heading] + section.lines {
      expect views.any(shown => shown.contains(line.trim()))
    }
  }
}

test "the rules say which deeds nest, and scroll to their end in 80 by 24" {
  rules = panel_words(screen_after("?"))
  expect rules.contains("Neighbors meet at a line or overlap in part, on paper.")
  expect rules.contains("A deed that on paper lies wholly inside another is always sold alone")
  expect rules.contains("press t to go to a practice tract")
  expect rules.contains("These rules are simplified")

  scrolled = panel_words(screen_after("?" + down + down))
  expect scrolled.contains(
    "simplified For one, a subdivision shares ground that it lost to an earlier"
  )
  expect scrolled.contains("possession and local law.")
}

test "the board's keys do nothing behind another page" {
  expect screen_after("?").contains("Earlier deeds are satisfied first")
  expect screen_after(each("wlnw", "?ln?", "wln\r", "?ln\x1b")) == screen_after("")
}

test "a number gives the same tract, unsolved, however it's reached" {
  (app, screen) = play(go_to(247))
  expect title_after(go_to(247)) == "Tract 247 0 of 100 solved in this level"
  expect not screen.contains("Solved")
  expect ["A B C D", "A B C D E"].has(notation(app.attempt().arrangement))
  expect play(go_to(399) + go_to(246) + "n").0.attempt() == app.attempt()
}

test "n and p wrap around within a level, and within the course" {
  expect title_after(go_to(199) + "n").starts_with("Tract 100")
  expect title_after(go_to(199) + "np").starts_with("Tract 199")
  expect title_after(go_to(300) + "p").starts_with("Tract 399")
  expect title_after(go_to(10) + "n").starts_with("The Short Tract")
}

test "t does nothing behind another page" {
  expect screen_after(each("wt", "?t") + "\r") == screen_after("")
}

fn keys_from_hint(number: catalog.Number) -> Text {
  keys = actions_from_hint(catalog.exercise_for(number)).map(action => match action {
    :move(:earlier) => "e"
    :move(:nest) => right
    else => down
  })

  keys.join("")
}

test "a solved tract counts once, in its own level, and an empty entry passes over it" {
  solved = "t\rhhh" + keys_from_hint(100)
  expect title_after(solved) == "Tract 100 ✓ 1 of 100 solved in this level"

  measured = catalog.exercise_for(100).tract.measured
  expect screen_after(solved + "w" + down.repeat(80)).contains("= {measured} ft, as measured")

  restarted = solved + "r" + up.repeat(play(solved).0.attempt().selected)
  again = restarted + keys_from_hint(100)
  expect screen_after(again).contains("Solved") and title_after(again) == title_after(solved)
  expect title_after(each(again, restarted) + "t\r") == "Tract 101 1 of 100 solved in this level"
  expect title_after(again + go_to(200)) == "Tract 200 0 of 100 solved in this level"
  expect title_after(go_to(101) + keys_from_hint(101) + "t\r").starts_with("Tract 100")
}

test "a tract and an exercise each keep their own arrangement, history and check mark" {
  keys = go_to(300) + "l" + go_to(1) + "l" + go_to(300)
  expect notation(play(keys).0.attempt().arrangement).starts_with("B A C D E")
  expect notation(play(keys + "u").0.attempt().arrangement).starts_with("A B C D E")
  expect screen_after(keys + "u" + go_to(1)).contains("Solved")
  expect title_after(keys + "u" + go_to(1)) == "The Short Tract ✓ 2 3 4 5 6 7 8 9 10"
}

test "the third hints solve all 300 tracts in one sitting, and then an empty entry means 100" {
  set_time_limit(120s)
  var app = App.new(), session = ui.Session.new((80, 24))
  session.send_keys("\r")
  for number in 100..400 {
    session.send_keys("t\r" + keys_from_hint(number))
    screen = render(edit session, edit app)
    expect screen.contains("Tract {number}") and screen.contains("Solved")
    expect screen.contains("✓   {number % 100 + 1} of 100")
  }

  app.submit(none)
  expect app.current == 100
}

// Returns the lines of the arithmetic page, in a window so large that none wraps or scrolls.
fn arithmetic_lines(keys: Str) -> List<Text> {
  rows = screen_after(keys + "w", size: (100, 100)).lines().filter(row => row.contains("│"))
  rows.map(row => copy row.replace("│", "").trim()).filter(line => not line.is_empty())
}

fn sums_after(keys: Str) -> List<Text> { arithmetic_lines(keys).filter(line => line.contains("×")) }

test "each lot's sum uses its own width, and there's no running total" {
  keys = go_to(4) + nest_next.repeat(2)
  expect screen_after(keys).contains("Solved")
  expect sums_after(keys) == [
    "Avery: 100.00 × 289.70 ÷ 300.00 = 96.57",
    "Birch: 50.00 × 289.70 ÷ 300.00 = 48.28",
    "Cobb: 150.00 × 289.70 ÷ 300.00 = 144.85",
  ]

  lines = arithmetic_lines(keys)
  expect lines.has("Birch gets 48.28 ft: 96.57 to 144.85")
  expect not lines.any(line => line.contains("through"))
}

test "a share that ends in half a hundredth goes up" {
  keys = go_to(8) + nest_next.repeat(4)
  expect sums_after(keys)[0] == "Allen: 70.00 × 402.75 ÷ 420.00 = 67.13"
  expect arithmetic_lines(keys).has("Burke gets 91.10 ft: 67.13 to 158.23")
  expect table_rows(screen_after(keys)) == [
    "1 ┬─ Allen 67.13",
    "├─ Burke 91.10",
    "├─ Chase 76.71",
    "├─ Doyle 62.33",
    "└─ Eaton 105.48",
  ]
}

test "the map, the table and the findings follow each lot's own sum" {
  keys = go_to(100) + nest_next.repeat(3)
  expect sums_after(keys)[1] == "Bailey: 90.00 × 404.69 ÷ 430.00 = 84.70"

  screen = screen_after(keys)
  map_words =
    single_spaced(screen.lines().filter(line => line.contains("│")).join("").replace("│", " "))
  expect map_words.starts_with("Abel Bailey Curtis Drew 94.11 84.70 103.53 122.35")
  expect table_rows(screen)
    == ["1 ┬─ Abel 94.11", "├─ Bailey 84.70", "├─ Curtis 103.53", "└─ Drew 122.35"]
  expect screen.lines().any(line => {
    line.contains("Granite post") and line.contains("the nearest line is 0.88 ft to the west")
  })
}

test "a lot in two pieces has one sum" {
  keys = to_chapel + "ee" + (down + nest_next).repeat(2)
  expect notation(play(keys).0.attempt().arrangement) == "C AB DE"
  expect screen_after(keys).contains("Solved")
  expect sums_after(keys) == [
    "Agnew: 80.00 × 190.00 ÷ 240.00 = 63.33",
    "Baird: 160.00 × 190.00 ÷ 240.00 = 126.67",
    "Dove: 80.00 × 151.30 ÷ 140.00 = 86.46",
    "Ellis: 60.00 × 151.30 ÷ 140.00 = 64.84",
  ]
  expect arithmetic_lines(keys).has("Baird gets 126.67 ft: 63.33 to 140.00, 190.00 to 240.00")
}

test "deeds that were sold alone have no such sum" {
  keys = go_to(247) + keys_from_hint(247)
  expect screen_after(keys).contains("Solved")
  expect sums_after(keys)
    == ["Bowen: 70.00 × 126.31 ÷ 190.00 = 46.54", "Conway: 120.00 × 126.31 ÷ 190.00 = 79.77"]
}

test "without scrolling, the rules tell of rounding and of the odd hundredth" {
  expect panel_words(screen_after("?")).contains(
    "Shares are rounded to the hundredth. When they don't add up, a lot gains or loses a "
      + "hundredth, which can move a line onto a marker."
  )
}

test "the arithmetic says why it's Blake who gains a hundredth" {
  keys = go_to(6) + nest_next.repeat(2) + "l"
  expect screen_after(keys).contains("Solved")
  expect table_rows(screen_after(keys))[2] == "├─ Blake 66.61"
  expect arithmetic_lines(keys).join("\n").contains("""
    Blake: 70.00 × 256.90 ÷ 270.00 = 66.60
    Cross: 90.00 × 256.90 ÷ 270.00 = 85.63
    In all: 104.66 + 66.60 + 85.63 = 256.89
    The lots have to fill exactly 256.90 ft, so adjust for rounding:
    To choose, try each lot from west to east until the shares add up.
    Prorate the total paper width of the lots to its west.
    Prorate that again with its own width added, and subtract.
    If the difference is more than its own sum gave, the lot gets that.
    Blake gains a hundredth: 66.60 + 0.01 = 66.61
    The lots to the west: 110.00 × 256.90 ÷ 270.00 = 104.66
    With this lot added: 180.00 × 256.90 ÷ 270.00 = 171.27
    The difference: 171.27 - 104.66 = 66.61
    """)
}

test "two lots that each lose a hundredth have three sums each" {
  keys = go_to(265) + nest_next.repeat(3)
  expect arithmetic_lines(keys).join("\n").contains("""
    If the difference is less than its own sum gave, the lot gets that.
    Bishop loses a hundredth: 100.63 - 0.01 = 100.62
    The lots to the west: 55.00 × 385.00 ÷ 440.00 = 48.13
    With this lot added: 170.00 × 385.00 ÷ 440.00 = 148.75
    The difference: 148.75 - 48.13 = 100.62
    Dorsey loses a hundredth: 126.88 - 0.01 = 126.87
    The lots to the west: 295.00 × 385.00 ÷ 440.00 = 258.13
    With this lot added: 440.00 × 385.00 ÷ 440.00 = 385.00
    The difference: 385.00 - 258.13 = 126.87
    Adams gets 48.13 ft
    """)
}

test "shares that add up need no word about adjusting" {
  expect arithmetic_lines(go_to(4) + nest_next.repeat(2)).join("\n").contains("""
    Width called for: 289.70 - 0.00 = 289.70
    The lots' widths on paper: 100.00 + 50.00 + 150.00 = 300.00
    Prorate each lot, to the nearest hundredth:
    Avery: 100.00 × 289.70 ÷ 300.00 = 96.57
    Birch: 50.00 × 289.70 ÷ 300.00 = 48.28
    Cobb: 150.00 × 289.70 ÷ 300.00 = 144.85
    Avery gets 96.57 ft: 0.00 to 96.57
    Birch gets 48.28 ft: 96.57 to 144.85
    Cobb gets 144.85 ft: 144.85 to 289.70
    Gain or loss: ground held, less the width on paper
    """)
}

test "the first exercise's arithmetic, word for word" {
  expect arithmetic_lines("l") == [
    "The tract",
    "Measured, less the paper frontage: 188.40 - 200.00 = -11.60 ft, a shortage",
    "Lines are given in feet east of the west corner.",
    "Sale 1: Bell",
    "Bell calls for the east 80 ft:",
    "from (188.40 - 80.00 = 108.40) to 188.40",
    "Width called for: 188.40 - 108.40 = 80.00",
    "Bell gets 80.00 ft: 108.40 to 188.40",
    "Sale 2: Ames",
    "Ames calls for the west 120 ft:",
    "from 0.00 to 120.00",
    "Width called for: 120.00 - 0.00 = 120.00",
    "Bell already holds 108.40 to 120.00: 120.00 - 11.60 = 108.40",
    "Ames gets 108.40 ft: 0.00 to 108.40",
    "Gain or loss: ground held, less the width on paper",
    "Ames: 108.40 - 120.00 = -11.60",
    "Bell: 80.00 - 80.00 = 0.00",
    "The check",
    "Parcels: 108.40 + 80.00 = 188.40",
    "Sold and unsold: 188.40 + 0.00 = 188.40 ft, as measured",
    "The markers",
    "Iron pipe at 108.40: on the line between Ames and Bell",
  ]
}

type Columns = Int where 0 <= it <= 140
type Rows = Int where 0 <= it <= 50

test "no keys break the screen, at any size" (choices: List<u8>, columns: Columns, rows: Rows) {
  keys = [
    up,
    down,
    left,
    right,
    "e",
    "l",
    "u",
    "r",
    "h",
    "n",
    "p",
    "w",
    "?",
    "\r",
    "t",
    "t24",
    "3",
    "\x7f",
  ]
  typed = choices.first_items(60).map(choice => keys[choice % keys.size]).join("")
  expect screen_after(typed, size: (columns, rows)).lines().size <= rows
}
