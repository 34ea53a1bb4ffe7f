// The map of the tract along its road.
import extra/term_ui as ui
import extra/tui { Frame, Style }
import ./attempt { Attempt }
import ./exercise { Marker }
import ./ground { Span }
import ./palette
import ./scale { Scale }
import ./strip { Strip }
import ./survey { Sale }
import ./tract { Tract }

// The map's rows, from the top. The three from `name` to `dispute` are the ground itself.
type Row = markers | name | width | dispute | road | call | legend

pub const height = Row.all.size
const ground_rows: List<Row> = [:name, :width, :dispute]

pub fn show(attempt: Attempt) {
  ui.canvas(height: :fixed(height), (edit frame) => draw(edit frame, attempt))
}

fn draw(edit frame: Frame, attempt: Attempt) {
  scale = Scale.fit(attempt.exercise, frame.columns)
    else return frame.put(0, Int(Row.name), "Widen the window to see the map.", palette.muted)

  (tract, survey) = (attempt.exercise.tract, attempt.survey())
  selected_sale = survey.sales[attempt.arrangement.sale_of[attempt.selected]]
  draw_markers(edit frame, scale, attempt.exercise.markers, survey.strip)
  draw_ground(edit frame, scale, tract, survey.strip)
  draw_road(edit frame, tract, attempt.exercise.road)
  draw_call(edit frame, scale, survey.strip, selected_sale)
}

fn draw_markers(edit frame: Frame, scale: Scale, markers: [Marker], strip: Strip) {
  for marker in markers {
    style = palette.of_marker(strip.has_boundary(marker.station))
    frame.put(scale.column(marker.station), Int(Row.markers), "▼{marker.station}", style)
  }
}

fn draw_ground(edit frame: Frame, scale: Scale, tract: Tract, strip: Strip) {
  for gap in strip.gaps { draw_plot(edit frame, scale, gap, "gap", "·", Style {}) }

  for parcel in strip.parcels {
    style = palette.of_deed(parcel.deed)
    draw_plot(edit frame, scale, parcel.span, tract.deeds[parcel.deed].buyer, " ", style)
    for dispute in tract.disputes() { shade(edit frame, scale, parcel.span, dispute, style) }
  }

  for row in ground_rows { frame.put(frame.columns - 1, Int(row), "│", Style {}) }
}

// Draws a parcel or a gap and its west line, with as much of its name and width as fits.
fn draw_plot(edit frame: Frame, scale: Scale, span: Span, name: Str, texture: Str, style: Style) {
  (west, east) = (scale.column(span.west), scale.column(span.east))
  for row in ground_rows {
    fill(edit frame, scale, span, row, texture, style)
    frame.put(west, Int(row), "│", style)
  }

  label = if name.char_count() < east - west { name } else { name.first_bytes(1) }
  put_between(edit frame, west, east, :name, label, Style { ..style, bold: true })
  put_between(edit frame, west, east, :width, "{span.width()}", style)
}

// Shades a parcel's part of a dispute, between its lines. However small, that gets a column.
fn shade(edit frame: Frame, scale: Scale, parcel: Span, dispute: Span, style: Style) {
  piece = dispute.overlap(parcel)
  if piece.is_empty() { return }

  west = max(scale.column(piece.west), scale.column(parcel.west) + 1)
  frame.put(west, Int(Row.dispute), "▒".repeat(max(scale.column(piece.east) - west, 1)), style)
}

fn draw_road(edit frame: Frame, tract: Tract, road: Str) {
  error = tract.measured - tract.on_paper
  verdict = if error < 0 {
    "{-error} short"
  } else if error > 0 {
    "{error} over"
  } else {
    "no error"
  }

  caption = " {road}: {tract.on_paper} ft on paper, {tract.measured} measured, {verdict} "
  frame.put(0, Int(Row.road), "W{"═".repeat(frame.columns - 2)}E", Style {})
  put_between(edit frame, 0, frame.columns - 1, :road, caption, Style {})
}

// Underlines the ground that a sale calls for, and crosses out what earlier sales hold of it.
fn draw_call(edit frame: Frame, scale: Scale, strip: Strip, sale: Sale) {
  for parcel in strip.parcels {
    (texture, style) = if sale.lots.has(parcel.deed) { ("━", Style {}) } else { ("×", palette.bad) }
    fill(edit frame, scale, parcel.span.overlap(sale.call), :call, texture, style)
  }

  legend = "━ selected sale's call   × sold earlier   ▒ disputed   · unsold   Not to scale"
  frame.put(0, Int(Row.legend), legend, palette.muted)
}

fn fill(edit frame: Frame, scale: Scale, span: Span, row: Row, texture: Str, style: Style) {
  if span.is_empty() { return }
  west = scale.column(span.west)
  frame.put(west, Int(row), texture.repeat(scale.column(span.east) - west), style)
}

// Centers text between two columns, or leaves it out if it doesn't fit.
fn put_between(edit frame: Frame, west: Int, east: Int, row: Row, text: Str, style: Style) {
  spare = east - west - 1 - text.char_count()
  if spare >= 0 { frame.put(west + 1 + spare / 2, Int(row), text, style) }
}
