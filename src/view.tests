// A Session runs the view with no terminal.

const up = "\x1b[A"
const down = "\x1b[B"
const right = "\x1b[C"
const left = "\x1b[D"

// Returns the text on the screen after these keys are typed.
fn screen_after(keys: Str, size: (Int, Int) = (80, 24)) -> Text {
  var app = App.new(), session = ui.Session.new(size)
  session.send_keys(keys)
  frame = session.render((edit provider) => with ui.View = edit provider { show(edit app) })
  frame.text()
}

test "reordering the sales moves the shortage and matches the marker" {
  before = screen_after("")
  expect before.contains("80.00   68.40   -11.60") and before.contains("✗ Iron pipe at 108.40")
  expect not before.contains("Solved")

  after = screen_after(each("l", down + "e", up + "e"))
  expect after.contains("120.00  108.40   -11.60") and after.contains("✓ Iron pipe at 108.40")
  expect after.contains("Solved")
}

test "the arrows nest deeds into a subdivision and split it again" {
  keys = "nnn" + down + right + down + right
  nested = screen_after(keys)
  expect ["1 ┬─ Avery", "├─ Birch", "▶   └─ Cobb", "Solved"].all(text => nested.contains(text))

  split = screen_after(keys + each(left, "u"))
  expect split.contains("2 ── Cobb") and not split.contains("Solved")
  expect screen_after(keys + "r").contains("3 ── Cobb")
}

test "each exercise keeps its arrangement and its check mark" {
  expect screen_after("ln").contains("More or Less") and screen_after("ln").contains("✓  2  3")
  expect screen_after("lnp").contains("Solved")
  expect screen_after("p").contains("The Courthouse Fire")
}
