// What the screen shows, and what each key does.
import extra/term_ui as ui
import extra/tui { Key, Run, Style }
import ./app { App }
import ./attempt { Action }
import ./board
import ./catalog
import ./pages
import ./palette
import ./prompt { Entry }

const board_keys: List<(Key, Action)> = [
  (:up, :select_previous),
  (:down, :select_next),
  (:char('e'), :move(:earlier)),
  (:char('l'), :move(:later)),
  (:right, :move(:nest)),
  (:left, :move(:split)),
  (:char('u'), :undo),
  (:char('r'), :restart),
  (:char('h'), :hint),
]

pub fn show(edit app: App) {
  ui.with_size((columns, rows) => ui.column(padding: (1, 0), () => {
    if columns < 80 or rows < 24 {
      ui.label("Enlarge to 80×24 to see it all.", style: palette.bad)
    } else {
      title_bar(app)
    }

    match app.page {
      :board => board_page(edit app)
      :prompt(entry) => prompt_page(edit app, entry)
      :rules => {
        pages.show_rules()
        reading_keys(edit app, '?')
      }
      :arithmetic => {
        pages.show_arithmetic(app.attempt())
        reading_keys(edit app, 'w')
      }
    }
  }))

  if ui.is_pressed(:char('q')) { ui.quit() }
}

fn title_bar(app: App) {
  progress = if catalog.is_practice(app.current) {
    level_progress(app)
  } else {
    course_progress(app)
  }

  ui.row(() => {
    ui.label("Which Deed Came First: {app.attempt().exercise.title}", style: palette.heading)
    ui.spacer()
    ui.styled_text(progress, wraps: false)
  })
}

fn course_progress(app: App) -> List<Run> {
  catalog.series_of(app.current).map(number => {
    was_solved = app.has_check_mark(number)
    style = if was_solved { palette.good } else { Style {} }
    Run {
      text: if was_solved { " ✓ " } else { " {number} " },
      style: Style { ..style, reverse: number == app.current },
    }
  })
}

fn level_progress(app: App) -> List<Run> {
  level = catalog.series_of(app.current)
  solved = level.count(number => app.has_check_mark(number))
  [
    Run { text: if app.has_check_mark(app.current) { "✓   " } else { "" }, style: palette.good },
    Run { text: "{solved} of {level.size} solved in this level" },
  ]
}

fn board_page(edit app: App) {
  board.show(app)
  key_row([
    ("↑↓", "select"),
    ("e", "earlier"),
    ("l", "later"),
    ("→", "nest with above"),
    ("←", "split"),
    ("u", "undo"),
    ("r", "restart"),
  ])
  key_row([
    ("w", "arithmetic"),
    ("h", "hint"),
    ("n", "next"),
    ("p", "previous"),
    ("t", "go to a tract"),
    ("?", "rules"),
    ("q", "quit"),
  ])

  for (key, action) in board_keys {
    if ui.is_pressed(key) { app.apply(action) }
  }

  if ui.is_pressed(:char('n')) { app.change_exercise(1) }
  if ui.is_pressed(:char('p')) { app.change_exercise(-1) }
  if ui.is_pressed(:char('t')) { app.page = :prompt(Entry.new()) }
  if ui.is_pressed(:char('w')) { app.page = :arithmetic }
  if ui.is_pressed(:char('?')) { app.page = :rules }
}

// The prompt takes the place of the two rows of keys, so the board stays whole.
fn prompt_page(edit app: App, entry: Entry) {
  board.show(app)
  ui.label("Go to exercise 1 to 10, or practice tract 100 to 399: {entry}", style: palette.heading)
  destination = if entry.number() is none { "lowest unsolved tract" } else { "go there" }
  key_row([("Enter", destination), ("Backspace", "erase"), ("Esc", "cancel"), ("q", "quit")])

  for digit in "0123456789".chars {
    if ui.is_pressed(:char(digit)) { app.page = :prompt(entry.with_digits("{digit}")) }
  }

  ui.on_event(event => {
    :paste(text) = event else return false
    app.page = :prompt(entry.with_digits(text))
    true
  })

  // Some terminals send Ctrl-H for Backspace.
  erases = ui.is_pressed(:backspace) or ui.is_pressed(:char('h'), mods: :ctrl)
  if erases { app.page = :prompt(entry.without_last_digit()) }
  if ui.is_pressed(:escape) { app.page = :board }
  if ui.is_pressed(:enter) { app.submit(entry.number()) }
}

// The key that opened a page closes it too.
fn reading_keys(edit app: App, opener: Char) {
  key_row([("Enter", "go to the puzzle"), ("↑↓ PgUp PgDn", "scroll"), ("q", "quit")])
  if ui.is_pressed(:enter) or ui.is_pressed(:escape) or ui.is_pressed(:char(opener)) {
    app.page = :board
  }
}

fn key_row(keys: [(Str, Str)]) {
  var runs = List<Run>()
  for (key, meaning) in keys {
    runs.push(Run { text: key, style: palette.heading })
    runs.push(Run { text: " {meaning}  ", style: palette.muted })
  }

  ui.styled_text(runs)
}
