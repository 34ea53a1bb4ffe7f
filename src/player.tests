// Helpers for the tests that press keys and read the screen, as a player does.
import extra/term_ui as ui
import ./app { App }
import ./catalog { Number }
import ./helpers { actions_from_hint }
import ./view

pub const up = "\x1b[A"
pub const down = "\x1b[B"
pub const right = "\x1b[C"
pub const left = "\x1b[D"

// Selects the next deed, and nests it with the sale above.
pub const nest_next = down + right

// Returns the keys that open an exercise or a practice tract.
pub fn go_to(number: Number) -> Text { "t{number}\r" }

// The keys that solve each exercise from its opening arrangement.
pub const solving_keys: List<Text> = [
  "l",
  "ll" + up + "e",
  "ll" + up + "e",
  nest_next + nest_next,
  "l" + down + nest_next,
  nest_next + nest_next + "l",
  nest_next + "l" + down + nest_next,
  nest_next + down + nest_next + "l",
  nest_next + "l" + down + nest_next + "ee",
  down + nest_next + nest_next + down + nest_next + "e",
]

// Returns the keys that solve a fresh practice tract, as its third hint says to.
pub fn keys_from_hint(number: catalog.Number) -> Text {
  keys = actions_from_hint(catalog.exercise_for(number)).map(action => match action {
    :move(:earlier) => "e"
    :move(:nest) => right
    else => down
  })

  keys.join("")
}

// Runs the view on the keys that the session has been sent, and returns the text on the screen.
pub fn render(edit session: ui.Session, edit app: App) -> Text {
  session.render((edit provider) => with ui.View = edit provider { view.show(edit app) }).text()
}

// Dismisses the rules, types these keys, and returns the state and the text on the screen.
pub fn play(keys: Str, size: (Int, Int) = (80, 24)) -> (App, Text) {
  var app = App.new(), session = ui.Session.new(size)
  session.send_keys("\r" + keys)
  screen = render(edit session, edit app)
  (app, screen)
}

pub fn screen_after(keys: Str, size: (Int, Int) = (80, 24)) -> Text { play(keys, size).1 }

pub fn single_spaced(text: Str) -> Text { text.words().list().join(" ") }

pub fn title_after(keys: Str) -> Text {
  single_spaced(screen_after(keys).lines()[0]).trim_prefix("Which Deed Came First: ")
}

// Returns each row of the sales table as its bracket, its buyer and the ground that's held.
pub fn table_rows(screen: Str) -> List<Text> {
  screen.replace("▶", "").lines().filter(line => line.contains("─ ")).map(line => {
    words = line.words().list()
    buyer = (words.find_where(word => word.ends_with("─")) else panic("it has a bracket")) + 1
    "{words[..buyer + 1].join(" ")} {words[words.size - 2]}"
  })
}

// Returns the lines of the arithmetic page, in a window so large that none wraps or scrolls.
pub fn arithmetic_lines(keys: Str) -> List<Text> {
  rows = screen_after(keys + "w", size: (100, 100)).lines().filter(row => row.contains("│"))
  rows.map(row => copy row.replace("│", "").trim()).filter(line => not line.is_empty())
}
