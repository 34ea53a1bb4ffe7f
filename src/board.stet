// The main page: an exercise's story, its sales and its markers.
import extra/term_ui as ui
import extra/tui { Run, Style }
import ./app { App }
import ./arrangement { Arrangement }
import ./attempt { Attempt }
import ./exercise { Exercise }
import ./ground
import ./palette
import ./sketch
import ./strip { DeedId, Strip }
import ./worksheet

// The most rows that these take in 80 columns.
const story_rows = 2
const status_rows = 3

pub fn show(app: App) {
  attempt = app.attempt()
  (exercise, strip) = (attempt.exercise, attempt.survey().strip)
  table_rows = 1 + exercise.tract.deeds.size
  needed = story_rows + sketch.height + table_rows + exercise.markers.size + status_rows

  // Spare rows separate the parts, and go first where they help most.
  ui.with_size((_, rows) => {
    ui.text(exercise.story)
    if rows >= needed + 3 { ui.label("") }
    sketch.show(attempt)
    if rows >= needed + 1 { ui.label("") }
    sales_table(attempt, strip)
    if rows >= needed + 2 { ui.label("") }
    marker_list(exercise, strip)
    if rows >= needed + 4 { ui.label("") }
    status(app)
  })
}

fn sales_table(attempt: Attempt, strip: Strip) {
  titles = table_cells("Calls for", "Paper", "Ground", "Error")
  ui.label("Sale   Buyer  {titles}", style: Style { dim: true, underline: true })
  for deed in attempt.arrangement.deeds_in_order() { deed_row(attempt, strip, deed) }
}

fn deed_row(attempt: Attempt, strip: Strip, id: DeedId) {
  deed = attempt.exercise.tract.deeds[id]
  (on_paper, held) = (attempt.exercise.tract.paper_width(id), strip.width_held(id))
  cells =
    table_cells("{deed.description}", "{on_paper}", "{held}", ground.with_sign(held - on_paper))
  is_selected = id == attempt.selected
  style = Style { bold: is_selected }
  ui.styled_text(
    [
      Run {
        text: "{if is_selected { "▶" } else { " " }} {sale_mark(attempt.arrangement, id)}",
        style,
      },
      Run { text: " {deed.buyer.pad_end(7)}", style: palette.of_deed(id) },
      Run { text: cells, style },
    ],
    wraps: false,
  )
}

// Numbers a sale on its first row, and brackets the lots of a subdivision.
fn sale_mark(arrangement: Arrangement, deed: DeedId) -> Text {
  sale = arrangement.sale_of[deed]
  lots = arrangement.lots(sale)
  match (lots.first() == deed, lots.last() == deed) {
    (true, true) => "{sale + 1} ──"
    (true, false) => "{sale + 1} ┬─"
    (false, false) => "  ├─"
    (false, true) => "  └─"
  }
}

fn table_cells(call: Str, on_paper: Str, held: Str, error: Str) -> Text {
  " {call.pad_end(39)}{on_paper.pad_start(7)}{held.pad_start(8)}{error.pad_start(9)}"
}

fn marker_list(exercise: Exercise, strip: Strip) {
  for marker in exercise.markers {
    is_matched = strip.has_boundary(marker.station)
    finding = worksheet.finding(marker, exercise.tract, strip)
    ui.styled_text(
      [
        Run { text: if is_matched { "✓ " } else { "✗ " }, style: palette.of_marker(is_matched) },
        Run { text: "{marker.name} at {marker.station}: {finding}" },
      ],
      wraps: false,
    )
  }
}

fn status(app: App) {
  if app.attempt().is_solved() {
    ui.text(
      "Solved! Every marker is matched. Press w for the worked arithmetic.",
      style: palette.good,
    )
  }

  ui.text(app.notice(), style: Style { italic: true })
}
