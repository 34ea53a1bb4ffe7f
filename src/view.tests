// These tests are about the board's keys, going between puzzles and the window's size. The prompt,
// the map, the two pages and the arithmetic have test files of their own.
import ./course
import ./helpers { notation }
import ./player {
  down, go_to, keys_from_hint, left, play, render, right, screen_after, solving_keys, table_rows,
  title_after, up,
}

test "reordering the sales moves the shortage and matches the marker" {
  before = screen_after("")
  expect before.contains("80.00   68.40   -11.60") and before.contains("✗ Iron pipe at 108.40")
  expect not before.contains("Solved")

  after = screen_after(each("l", down + "e", up + "e"))
  expect after.contains("120.00  108.40   -11.60") and after.contains("✓ Iron pipe at 108.40")
  expect after.contains("Solved")
}

test "the arrows nest deeds into a subdivision and split it again" {
  keys = go_to(4) + down + right + down + right
  nested = screen_after(keys)
  expect ["1 ┬─ Avery", "├─ Birch", "▶   └─ Cobb", "Solved"].all(text => nested.contains(text))

  split = screen_after(keys + each(left, "u"))
  expect split.contains("2 ── Cobb") and not split.contains("Solved")
  expect screen_after(keys + "r").contains("3 ── Cobb")
}

test "a restart before any move changes nothing, and leaves nothing to undo" {
  expect screen_after("r").contains("Nobody gained or lost by that.")
  expect screen_after("ru").contains("There's nothing to undo.")
}

// These keys open exercise 7, which lists Agnew, Baird, Chapel, Dove and Ellis, and select a deed.
const to_chapel = go_to(7) + down + down
const to_dove = to_chapel + down

test "Baird and Dove share a line, so they nest" {
  expect table_rows(screen_after(to_dove + "e" + right)) == [
    "1 ── Agnew 80.00",
    "2 ┬─ Baird 160.00",
    "└─ Dove 80.00",
    "3 ── Chapel 0.00",
    "4 ── Ellis 60.00",
  ]
}

test "a subdivision around the chapel is bracketed as one, and splits at Dove" {
  keys = to_chapel + "ee" + down + (down + right).repeat(3)
  nested = screen_after(keys)
  expect table_rows(nested) == [
    "1 ── Chapel 50.00",
    "2 ┬─ Agnew 71.85",
    "├─ Baird 143.71",
    "├─ Dove 71.85",
    "└─ Ellis 53.89",
  ]
  expect ["✗ Iron pin", "✓ Wall corner", "✗ Brass cap"].all(marker => nested.contains(marker))

  split = screen_after(keys + up + left)
  expect table_rows(split) == [
    "1 ── Chapel 50.00",
    "2 ┬─ Agnew 63.33",
    "└─ Baird 126.67",
    "3 ┬─ Dove 86.46",
    "└─ Ellis 64.84",
  ]
  expect split.contains("Solved")
}

test "Agnew and Dove aren't neighbors" {
  screen = screen_after(to_dove + "ee" + right)
  expect screen.contains("Only neighbors along the road can be nested.")
  expect table_rows(screen) == table_rows(screen_after(to_dove + "ee"))
}

test "the chapel lies inside Baird's deed, so it doesn't nest from above or below" {
  keys = each(to_chapel, to_dove, to_chapel + right + down) + right
  screen = screen_after(keys)
  expect ["2 ── Baird", "3 ── Chapel", "4 ── Dove"].all(row => screen.contains(row))
  expect screen.contains("Chapel's deed lies wholly inside Baird's, so it's always sold alone.")
  expect screen_after(keys + "u").contains("There's nothing to undo.")
}

test "the earliest sale points to the one below only if that can be nested" {
  expect screen_after(go_to(4) + right).contains("Select the one below, and nest that.")

  // There's no sale below, or it isn't a neighbor, or it's the chapel's.
  screen =
    screen_after(each(down + right, go_to(4) + down + "l" + up + up, to_chapel + "e" + up) + right)
  expect screen.contains("There's no sale above to nest with.")
  expect not screen.contains("Select the one below")
}

test "the whole course can be solved with the keys, in one sitting" {
  count = each(1..=course.exercises.size)
  screen = screen_after(solving_keys[..count].join("n"))
  expect screen.contains("Solved") and screen.lines()[0].count("✓") == count
}

test "each exercise keeps its arrangement and its check mark" {
  expect screen_after("ln").contains("More or Less") and screen_after("ln").contains("✓  2  3")
  expect screen_after("lnp").contains("Solved")
  expect screen_after("p").contains("The Courthouse Fire")
}

test "each exercise keeps its selection, its notice and its place in the hints" {
  away = go_to(10) + down + "hhnh"
  expect screen_after(away).contains("Hint 1 of 2")

  back = screen_after(away + "p")
  expect back.contains("▶ 2 ── Bates") and back.contains("Hint 2 of 3")
  expect screen_after(away + "ph").contains("Hint 3 of 3")
}

test "a number gives the same tract, unsolved, however it's reached" {
  (app, screen) = play(go_to(247))
  expect title_after(go_to(247)) == "Tract 247 0 of 100 solved in this level"
  expect not screen.contains("Solved")
  expect ["A B C D", "A B C D E"].has(notation(app.attempt().arrangement))
  expect play(go_to(399) + go_to(246) + "n").0.attempt() == app.attempt()
}

test "n and p wrap around within a level, and within the course" {
  expect title_after(go_to(199) + "n").starts_with("Tract 100")
  expect title_after(go_to(199) + "np").starts_with("Tract 199")
  expect title_after(go_to(300) + "p").starts_with("Tract 399")
  expect title_after(go_to(10) + "n").starts_with("The Short Tract")
}

test "a solved tract counts once, in its own level, and an empty entry passes over it" {
  solved = "t\rhhh" + keys_from_hint(100)
  expect title_after(solved) == "Tract 100 ✓ 1 of 100 solved in this level"

  measured = catalog.exercise_for(100).tract.measured
  expect screen_after(solved + "w" + down.repeat(80)).contains("= {measured} ft, as measured")

  restarted = solved + "r" + up.repeat(play(solved).0.attempt().selected)
  again = restarted + keys_from_hint(100)
  expect screen_after(again).contains("Solved") and title_after(again) == title_after(solved)
  expect title_after(each(again, restarted) + "t\r") == "Tract 101 1 of 100 solved in this level"
  expect title_after(again + go_to(200)) == "Tract 200 0 of 100 solved in this level"
  expect title_after(go_to(101) + keys_from_hint(101) + "t\r").starts_with("Tract 100")
}

test "a tract and an exercise each keep their own arrangement, history and check mark" {
  keys = go_to(300) + "l" + go_to(1) + "l" + go_to(300)
  expect notation(play(keys).0.attempt().arrangement).starts_with("B A C D E")
  expect notation(play(keys + "u").0.attempt().arrangement).starts_with("A B C D E")
  expect screen_after(keys + "u" + go_to(1)).contains("Solved")
  expect title_after(keys + "u" + go_to(1)) == "The Short Tract ✓ 2 3 4 5 6 7 8 9 10"
}

test "the third hints solve all 300 tracts in one sitting, and then an empty entry means 100" {
  set_time_limit(120s)
  var app = App.new(), session = ui.Session.new((80, 24))
  session.send_keys("\r")
  for number in 100..400 {
    session.send_keys("t\r" + keys_from_hint(number))
    screen = render(edit session, edit app)
    expect screen.contains("Tract {number}") and screen.contains("Solved")
    expect screen.contains("✓   {number % 100 + 1} of 100")
  }

  app.submit(none)
  expect app.current == 100
}

test "a window that's too small says so" {
  expect screen_after("", size: each((79, 24), (80, 23))).contains("Enlarge")
  expect not screen_after("").contains("Enlarge")
  expect screen_after("p", size: (36, 40)).contains("Widen the window")
}

test "every exercise and hint fits in 80 by 24" {
  screen = screen_after(go_to(each(1..=10)) + "h".repeat(each(1..=3)))
  expect screen.contains("Hint") and screen.contains("q quit") and not screen.contains("…")
}

type Columns = Int where 0 <= it <= 140
type Rows = Int where 0 <= it <= 50

test "no keys break the screen, at any size" (choices: List<u8>, columns: Columns, rows: Rows) {
  keys = [
    up,
    down,
    left,
    right,
    "e",
    "l",
    "u",
    "r",
    "h",
    "n",
    "p",
    "w",
    "?",
    "\r",
    "t",
    "t24",
    "3",
    "\x7f",
  ]
  typed = choices.first_items(60).map(choice => keys[choice % keys.size]).join("")
  expect screen_after(typed, size: (columns, rows)).lines().size <= rows
}
