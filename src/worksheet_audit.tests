// These tests read the arithmetic for every arrangement, and check it by their own working.
import ./ground { Feet, Span }
import ./helpers { each_of, reachable, sampled_numbers }
import ./strip { DeedId, Parcel, Strip }
import ./survey { Sale }
import ./tract { Tract }
import ./worksheet { work_out }

// Does each sum in a line as a calculator would, from left to right, and returns the last answer.
fn check_sums(line: Str) -> F64? {
  var value = 0.0, operator = "", answer: F64? = none
  for word in line.replace("(", "").replace(")", "").words() {
    number = word.to_float() else {
      operator = word
      continue
    }

    match operator {
      "+" => value += number
      "-" => value -= number
      "×" => value *= number
      "÷" => value /= number
      "=" => {
        expect (value - number).abs() < 0.005001  // Answers are rounded to a hundredth.
        answer = number
      }
      else => value = number
    }
  }

  answer
}

test "for every arrangement, each sum is right and the steps lead to what's on the ground" {
  set_time_limit(120s)
  exercise = each_of(sampled_numbers)
  for arrangement in reachable(exercise.tract) {
    laid_out = survey.lay_out(exercise.tract, arrangement)
    sections = work_out(exercise, arrangement)
    lines = sections.flat_map(section => section.lines)
    for line in lines { _ = check_sums(line) }
    expect lines.any(line => line.ends_with("= {exercise.tract.measured} ft, as measured"))

    for id, sale in laid_out.sales {
      steps = sections[id + 1].lines
      deductions = steps.filter(step => step.starts_with("Width") or step.contains("already holds"))
      expect check_sums(deductions[deductions.size - 1]) == sale.available.text().to_float()
      for lot in sale.lots {
        (buyer, held) = (exercise.tract.deeds[lot].buyer, laid_out.strip.width_held(lot))
        expect steps.any(step => step.starts_with("{buyer} gets") and step.contains(" {held} ft"))
      }
    }
  }
}

fn figures(text: Str) -> List<Feet> {
  text.words().filter_map(word => Feet.read(word.trim_chars(ascii_set("():,"))))
}

// Reads "a to b", where either line may be the answer to a subtraction.
fn read_span(text: Str) -> Span {
  (west, some(east)) = text.cut_text(" to ") else panic("{text} isn't a span")
  Span {
    west: figures(west).last() else panic("{text} has no west line"),
    east: figures(east).last() else panic("{text} has no east line"),
  }
}

// Reads the pieces in a buyer's "gets" line, and checks that they add up to the width that it
// gives.
fn pieces_granted(steps: [Text], buyer: Str) -> List<Span> {
  [step] =
    steps.filter(line => line.starts_with("{buyer} gets ")) else panic("{buyer} needs one line")
  (amount, places) = step.cut(':')
  pieces = places.map(listed => listed.split(',').map(read_span)) else []
  expect figures(amount).last() == pieces.sum(piece => piece.east - piece.west)
  pieces
}

// Checks a sale's lines, and the ground that it loses to the parcels printed before it.
fn check_call(steps: [Text], tract: Tract, lots: [DeedId], earlier: [Parcel]) {
  calls = steps.filter(step => step.starts_with("  from ")).map(step => read_span(step))
  expect calls == lots.map(lot => tract.call(lot))

  call = tract.joint_call(lots)
  expect steps.any(step => step.starts_with("Width called for: {call.east} - {call.west} ="))

  var left = call.width(), losses = List<Text>()
  for parcel in earlier {
    (holder, lost) = (tract.deeds[parcel.deed].buyer, parcel.span.overlap(call))
    if lost.is_empty() { continue }
    losses.push("{holder} already holds {lost}: {left} - {lost.width()} = {left - lost.width()}")
    left -= lost.width()
  }

  expect steps.filter(step => step.contains("already holds")) == losses
}

test "for every arrangement, the stations that are printed are those on the ground" {
  set_time_limit(120s)
  exercise = each_of(sampled_numbers)
  tract = exercise.tract
  for arrangement in reachable(tract) {
    sections = work_out(exercise, arrangement)
    var printed = List<Parcel>()
    for sale in 0..arrangement.sale_count {
      (steps, lots) = (sections[sale + 1].lines, arrangement.lots(sale))
      check_call(steps, tract, lots, printed)
      for deed in lots {
        printed += pieces_granted(steps, tract.deeds[deed].buyer).map(span => Parcel { deed, span })
      }
    }

    strip = survey.lay_out(tract, arrangement).strip
    expect printed == strip.parcels

    [errors, totals, _] = sections[arrangement.sale_count + 1..] else panic("three sections follow")
    gaps = totals.lines.filter(line => line.starts_with("Unsold gap")).map(line => figures(line))
    expect gaps.map(gap => Span { west: gap[1], east: gap[0] }) == strip.gaps
    for id, deed in tract.deeds {
      held = strip.width_held(id)
      expect errors.lines[id].starts_with("{deed.buyer}: {held} - {tract.paper_width(id)} =")
      expect figures(totals.lines[0])[id] == held
    }
  }
}

// Prorates as on a calculator, and returns the answer and the sum as it would be written.
fn by_hand(width: Feet, available: Feet, whole: Feet) -> (Feet, Text) {
  thousandths = 10 * width.units * available.units / whole.units
  answer = Feet.units((thousandths + 5) / 10)
  (answer, "{width} × {available} ÷ {whole} = {answer}")
}

// Works a sale as the page tells an apprentice to. That has to give what each lot holds, and the
// page has to print each lot's own sum, the three behind each adjustment, and no others.
fn check_proration(steps: [Text], tract: Tract, strip: Strip, sale: Sale) {
  widths = sale.lots.map(lot => tract.paper_width(lot))
  own = widths.map(width => by_hand(width, sale.available, widths.sum()))
  var left_over = sale.available - own.sum(((share, _)) => share)
  (verb, sign, comparison) = if left_over > 0 {
    ("gains", "+", "more")
  } else {
    ("loses", "-", "less")
  }

  for words in ["adjust for rounding", "west to east", "{comparison} than its own sum"] {
    expect steps.any(step => step.contains(words)) == (left_over != 0)
  }

  var sums = List<Text>(), adjustments = List<Text>()
  for index, lot in sale.lots {
    (buyer, held) = (tract.deeds[lot].buyer, strip.width_held(lot))
    (share, own_sum) = own[index]
    if sale.lots.size > 1 { sums.push("  {buyer}: {own_sum}") }

    (west, west_sum) = by_hand(widths[..index].sum(), sale.available, widths.sum())
    (east, east_sum) = by_hand(widths[..index + 1].sum(), sale.available, widths.sum())
    is_chosen = (left_over > 0 and east - west > share) or (left_over < 0 and east - west < share)
    expect held == if is_chosen { east - west } else { share }
    if not is_chosen { continue }

    left_over -= held - share
    adjustments += [
      "  {buyer} {verb} a hundredth: {share} {sign} 0.01 = {held}",
      "    The lots to the west: {west_sum}",
      "    With this lot added: {east_sum}",
      "    The difference: {east} - {west} = {held}",
    ]
  }

  expect left_over == 0
  expect steps.filter(step => ["×", "a hundredth", "difference:"].any(part => step.contains(part)))
    == sums + adjustments
}

test "for every arrangement, prorating by hand gives the sums that are printed and the ground held" {
  set_time_limit(120s)
  exercise = each_of(sampled_numbers)
  for arrangement in reachable(exercise.tract) {
    sections = work_out(exercise, arrangement)
    laid_out = survey.lay_out(exercise.tract, arrangement)
    for id, sale in laid_out.sales {
      check_proration(sections[id + 1].lines, exercise.tract, laid_out.strip, sale)
    }
  }
}

test "for every arrangement, each step names its own buyer and quotes that deed's figures" {
  set_time_limit(120s)
  exercise = each_of(sampled_numbers)
  for arrangement in reachable(exercise.tract) {
    sections = work_out(exercise, arrangement)
    for sale in 0..arrangement.sale_count {
      for index, lot in arrangement.lots(sale) {
        deed = exercise.tract.deeds[lot]
        expect sections[sale + 1].lines[2 * index] == "{deed.buyer} calls for {deed.description}:"
      }
    }
  }
}

// Says where a marker stands, going by the parcels' own lines.
fn expected_finding(station: Feet, tract: Tract, parcels: [Parcel]) -> Text {
  var west = "unsold ground", east = "unsold ground", nearest = parcels[0].span.west
  for parcel in parcels {
    if parcel.span.east == station { west = tract.deeds[parcel.deed].buyer }
    if parcel.span.west == station { east = tract.deeds[parcel.deed].buyer }
    for line in [parcel.span.west, parcel.span.east] {
      if (line - station).abs() < (nearest - station).abs() { nearest = line }
    }
  }

  if nearest < station {
    return "the nearest line is {station - nearest} ft to the west"
  }

  if nearest > station {
    return "the nearest line is {nearest - station} ft to the east"
  }

  "on the line between {west} and {east}"
}

test "for every arrangement, each marker's finding is right" {
  set_time_limit(120s)
  exercise = each_of(sampled_numbers)
  for arrangement in reachable(exercise.tract) {
    strip = survey.lay_out(exercise.tract, arrangement).strip
    sections = work_out(exercise, arrangement)
    expect sections[sections.size - 1].lines == exercise.markers.map(marker => {
      found = expected_finding(marker.station, exercise.tract, strip.parcels)
      "{marker.name} at {marker.station}: {found}"
    })
  }
}
