// These tests read the whole board, and check it against the ground by their own working. They use
// a window of 80 by 24 unless they give another size.
import ./arrangement { Move, SaleId }
import ./attempt { Action }
import ./catalog { Number }
import ./helpers { actions_from_hint, all_numbers, reachable, sampled_numbers }
import ./player { render, single_spaced }
import ./scale { Scale }

// Calls `visit` after each action that's open to the player in this exercise, and after undoing it.
fn play_everything(number: Number, visit: fn(App)) {
  var app = App.new(), seen = Set<List<SaleId>>()
  app.page = :board
  app.open(number)
  visit(app)
  app.apply(:undo)
  visit(app)
  play_from(edit app, edit seen, visit)
  expect seen.size == reachable(app.attempt().exercise.tract).size
}

fn play_from(edit app: App, edit seen: Set<List<SaleId>>, visit: fn(App)) {
  start = app.attempt().arrangement
  seen.add(start.sale_of)

  var actions: List<Action> = [:restart]
  actions.grow_by(app.attempt().exercise.hints.size, :hint)
  for _ in start.sale_of {
    actions += Move.all.map(move => Action.move(move))
    actions.push(:select_next)
  }

  for action in actions {
    selected = app.attempt().selected
    app.apply(action)
    visit(app)
    if app.attempt().arrangement == start { continue }

    if not seen.has(app.attempt().arrangement.sale_of) { play_from(edit app, edit seen, visit) }
    app.apply(:undo)
    visit(app)
    expect app.attempt().arrangement == start and app.attempt().selected == selected
  }
}

fn screen_of(take app: App, size: (Int, Int) = (80, 24)) -> Text {
  var session = ui.Session.new(size)
  render(edit session, edit app)
}

const congratulation = "Solved! Every marker is matched. Press w for the worked arithmetic."

const key_help = "↑↓ select e earlier l later → nest with above ← split u undo r restart "
  + "w arithmetic h hint n next p previous t go to a tract ? rules q quit"

fn check_nothing_is_cut_off(app: App) {
  attempt = app.attempt()
  screen = single_spaced(screen_of(app))
  verdict = if attempt.is_solved() { congratulation } else { "" }
  expect screen.starts_with("Which Deed Came First: {attempt.exercise.title}")
  expect screen.contains(attempt.exercise.story) and screen.contains("Not to scale")
  expect screen.ends_with(single_spaced("{verdict} {attempt.notice} {key_help}"))
  expect screen.count("─ ") == attempt.exercise.tract.deeds.size
  expect attempt.exercise.markers.all(
    marker => screen.contains("{marker.name} at {marker.station}:")
  )
  expect not screen.contains("…")
}

test "every notice fits in 80 by 24, whether or not the exercise is solved" {
  set_time_limit(120s)
  var checked = Set<(Bool, Text)>()
  play_everything(sampled_numbers[each(0..sampled_numbers.size)], app => {
    // Only these two change how many rows an exercise needs.
    shown = (app.attempt().is_solved(), app.attempt().notice)
    if not checked.has(shown) { check_nothing_is_cut_off(app) }
    checked.add(shown)
  })

  for notice in ["Hint 1", "Hint 2", "Shifted", "That sale is already"] {
    expect checked.any(((is_solved, text)) => is_solved and text.starts_with(notice))
  }
}

test "a practice tract's title bar has its number, and the count for its level" {
  var app = App.new()
  app.apply(:move(:later))
  app.open(247)
  expect single_spaced(screen_of(app).lines()[0])
    == "Which Deed Came First: Tract 247 0 of 100 solved in this level"
}

// Builds the table from where the deeds lie on paper, and not from their order in the list.
fn expected_table(attempt: Attempt) -> List<Text> {
  (tract, strip) = (attempt.exercise.tract, attempt.survey().strip)
  deeds = List.filled_by(tract.deeds.size, id => id).sorted_by(id => tract.paper_call(id).west)
  var rows = List<Text>()
  for sale in 0..attempt.arrangement.sale_count {
    lots = deeds.filter(id => attempt.arrangement.sale_of[id] == sale)
    for index, id in lots {
      pointer = if id == attempt.selected { "▶ " } else { "" }
      bracket = match (index, lots.size - index) {
        (0, 1) => "{sale + 1} ──"
        (0, _) => "{sale + 1} ┬─"
        (_, 1) => "└─"
        else => "├─"
      }

      (deed, on_paper, held) = (tract.deeds[id], tract.paper_width(id), strip.width_held(id))
      error = "{if held > on_paper { "+" } else { "" }}{held - on_paper}"
      rows.push("{pointer}{bracket} {deed.buyer} {deed.description} {on_paper} {held} {error}")
    }
  }

  rows
}

fn check_table_and_markers(lines: [Str], attempt: Attempt) {
  rows = lines.map(single_spaced)
  expect rows.filter(row => row.contains("─ ")) == expected_table(attempt)

  strip = attempt.survey().strip
  for marker in attempt.exercise.markers {
    mark = if strip.has_boundary(marker.station) { "✓" } else { "✗" }
    finding = worksheet.finding(marker, attempt.exercise.tract, strip)
    expect rows.has("{mark} {marker.name} at {marker.station}: {finding}")
  }
}

fn columns_showing(row: [Char], symbol: Char) -> List<Int> {
  List.filled_by(row.size, column => column).filter(column => row[column] == symbol)
}

fn columns_within(spans: [ground.Span], scale: Scale) -> List<Int> {
  var columns = List<Int>()
  for span in spans.filter(span => not span.is_empty()) {
    for column in scale.column(span.west)..scale.column(span.east) { columns.push_unique(column) }
  }

  columns.sorted()
}

fn text_of(cells: [Char]) -> Text { cells.map(cell => "{cell}").join("") }

// A plot shows its name and its width where they fit, and otherwise just an initial, or nothing.
fn check_plot(names: [Char], widths: [Char], scale: Scale, span: ground.Span, name: Str) {
  (from, to) = (scale.column(span.west) + 1, scale.column(span.east))
  (blank, width) = (if name == "gap" { "·" } else { " " }, span.width().text())
  expect text_of(names[from..to]).replace(blank, "")
    == ([name, name[..1]].first_where(label => label.size <= to - from) else "")
  expect text_of(widths[from..to]).replace(blank, "")
    == if width.size <= to - from { width } else { "" }
}

// Reads the shading between a parcel's lines, as the player does.
fn check_shading(row: [Char], scale: Scale, parcel: ground.Span, disputes: [ground.Span]) {
  (west, east) = (scale.column(parcel.west), scale.column(parcel.east))
  shaded = columns_showing(row, '▒').filter(column => west < column < east)
  pieces = disputes.map(dispute => dispute.overlap(parcel)).filter(piece => not piece.is_empty())
  expect shaded.is_empty() == pieces.is_empty()
  for piece in pieces {
    expect shaded.any(column => scale.column(piece.west) <= column <= scale.column(piece.east))
  }

  // It's on the disputed ground and right beside a line that's in dispute, and nowhere else.
  var expected = columns_within(pieces, scale).filter(column => column != west)
  if pieces.any(piece => piece.west == parcel.west) { expected.push_unique(west + 1) }
  if pieces.any(piece => piece.east == parcel.east) { expected.push_unique(east - 1) }
  expect shaded == expected.sorted()
}

fn check_map(lines: [Str], attempt: Attempt, columns: Size = 80) {
  top = lines.find_where(line => line.contains("▼")) else panic("the map has a marker")
  rows = lines[top..top + 6].map(line => line.pad_end(columns)[1..].char_list())
  [markers, names, widths, shading, _road, underline] = rows else panic("that's six rows")

  (tract, survey) = (attempt.exercise.tract, attempt.survey())
  scale = Scale.fit(attempt.exercise, columns - 2) else panic("the exercise fits")
  for marker in attempt.exercise.markers {
    expect text_of(markers[scale.column(marker.station)..]).starts_with("▼{marker.station}")
  }

  (parcels, gaps) = (survey.strip.parcels, survey.strip.gaps)
  for gap in gaps { check_plot(names, widths, scale, gap, "gap") }
  for parcel in parcels {
    check_plot(names, widths, scale, parcel.span, tract.deeds[parcel.deed].buyer)
  }

  stations = parcels.map(parcel => parcel.span.west) + gaps.map(gap => gap.west) + [tract.measured]
  boundaries = stations.sorted().map(station => scale.column(station))
  for row in [names, widths, shading] { expect columns_showing(row, '│') == boundaries }
  for parcel in parcels { check_shading(shading, scale, parcel.span, tract.disputes()) }
  for gap in gaps { check_shading(shading, scale, gap, []) }

  sale = survey.sales[attempt.arrangement.sale_of[attempt.selected]]
  own = parcels.filter(parcel => sale.lots.has(parcel.deed))
  won = columns_within(own.map(parcel => parcel.span), scale)
  expect columns_showing(underline, '━') == won
  expect columns_showing(underline, '×')
    == columns_within([sale.call], scale).filter(column => not won.has(column))
}

test "for every arrangement, the map, the table and the markers show what's on the ground" {
  set_time_limit(120s)
  var checked = Set<(List<SaleId>, DeedId)>()
  play_everything(sampled_numbers[each(0..sampled_numbers.size)], app => {
    // The selection decides which sale's call is underlined.
    shown = (app.attempt().arrangement.sale_of, app.attempt().selected)
    if checked.has(shown) { return }
    checked.add(shown)

    screen = screen_of(app)
    check_table_and_markers(screen.lines(), app.attempt())
    check_map(screen.lines(), app.attempt())
  })
}

type Columns = Int where 80 <= it <= 300
type Rows = Int where 24 <= it <= 70

test "the map shows what's on the ground in larger windows too" (
  choice: u16,
  moves: [Move; 6],
  columns: Columns,
  rows: Rows,
) {
  set_time_limit(120s)
  var app = App.new()
  app.submit(all_numbers[choice % all_numbers.size])

  // Nesting is what puts a line in the middle of a dispute.
  for move in moves {
    for action in [Action.select_next, :move(:nest), :move(move)] {
      app.apply(action)
      check_map(screen_of(app, (columns, rows)).lines(), app.attempt(), columns)
    }
  }
}

test "every practice tract is shown whole, with each hint, on the way to its solution and back" {
  set_time_limit(120s)
  var app = App.new()
  app.submit(each(100..400))

  hints: List<Action> = [:hint, :hint, :hint]
  for action in hints + actions_from_hint(app.attempt().exercise) + hints + [:restart, :undo] {
    app.apply(action)
    screen = screen_of(app)
    check_nothing_is_cut_off(app)
    check_table_and_markers(screen.lines(), app.attempt())
    check_map(screen.lines(), app.attempt())
    expect screen.contains("═ {app.attempt().exercise.road}: ")
  }

  expect app.attempt().is_solved()
}
