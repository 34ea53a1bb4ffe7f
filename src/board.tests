// These tests play every move from every arrangement, and read the whole screen at 80 by 24.
import ./app { App }
import ./arrangement { Move, SaleId }
import ./attempt { Action }
import ./course { exercises }
import ./helpers { reachable }
import ./view

// Calls `visit` after each action that's open to the player in this exercise, and after undoing it.
fn play_everything(exercise: Size, visit: fn(App)) {
  var app = App.new(), seen = Set<List<SaleId>>()
  app.page = :board
  app.change_exercise(exercise)
  visit(app)
  app.apply(:undo)
  visit(app)
  play_from(edit app, edit seen, visit)
  expect seen.size == reachable(exercises[exercise].tract).size
}

fn play_from(edit app: App, edit seen: Set<List<SaleId>>, visit: fn(App)) {
  start = app.attempt().arrangement
  seen.add(start.sale_of)

  var actions: List<Action> = [:restart]
  actions.grow_by(app.attempt().exercise.hints.size, :hint)
  for _ in start.sale_of {
    actions += Move.all.map(move => Action.move(move))
    actions.push(:select_next)
  }

  for action in actions {
    selected = app.attempt().selected
    app.apply(action)
    visit(app)
    if app.attempt().arrangement == start { continue }

    if not seen.has(app.attempt().arrangement.sale_of) { play_from(edit app, edit seen, visit) }
    app.apply(:undo)
    visit(app)
    expect app.attempt().arrangement == start and app.attempt().selected == selected
  }
}

fn screen_of(take app: App) -> Text {
  var session = ui.Session.new((80, 24))
  session.render((edit provider) => with ui.View = edit provider { view.show(edit app) }).text()
}

fn single_spaced(text: Str) -> Text { text.words().list().join(" ") }

const congratulation = "Solved! Every marker is matched. Press w for the worked arithmetic."

const key_help = "↑↓ select e earlier l later → nest with above ← split u undo "
  + "w arithmetic h hint r restart n next p previous ? rules q quit"

fn check_nothing_is_cut_off(app: App) {
  attempt = app.attempt()
  screen = single_spaced(screen_of(app))
  verdict = if attempt.is_solved() { congratulation } else { "" }
  expect screen.starts_with("Which Deed Came First: {attempt.exercise.title}")
  expect screen.contains(attempt.exercise.story) and screen.contains("Not to scale")
  expect screen.ends_with(single_spaced("{verdict} {attempt.notice} {key_help}"))
  expect screen.count("─ ") == attempt.exercise.tract.deeds.size
  expect attempt.exercise.markers.all(
    marker => screen.contains("{marker.name} at {marker.station}:")
  )
  expect not screen.contains("…")
}

test "every notice fits in 80 by 24, whether or not the exercise is solved" {
  set_time_limit(120s)
  var checked = Set<(Bool, Text)>()
  play_everything(each(0..exercises.size), app => {
    // Only these two change how many rows an exercise needs.
    shown = (app.attempt().is_solved(), app.attempt().notice)
    if not checked.has(shown) { check_nothing_is_cut_off(app) }
    checked.add(shown)
  })

  for notice in ["Hint 1", "Hint 2", "Shifted", "That sale is already"] {
    expect checked.any(((is_solved, text)) => is_solved and text.starts_with(notice))
  }
}
