import ./course { exercises }
import ./helpers { arranged, reachable }

test "a later deed's steps take off what the earlier one holds" {
  sections = work_out(exercises[0], arranged(exercises[0].tract, "B A"))
  expect sections[1].lines[1] == "  from (188.40 - 80.00 = 108.40) to 188.40"
  expect sections[2].heading == "Sale 2: Ames"
  expect sections[2].lines == [
    "Ames calls for the west 120 ft:",
    "  from 0.00 to 120.00",
    "Width called for: 120.00 - 0.00 = 120.00",
    "Bell already holds 108.40 to 120.00: 120.00 - 11.60 = 108.40",
    "Ames gets 108.40 ft: 0.00 to 108.40",
  ]
}

test "a subdivision's steps prorate what's left" {
  section = work_out(exercises[6], arranged(exercises[6].tract, "C AB DE"))[2]
  expect section.heading == "Sale 2: Agnew, Baird, created together"
  expect section.lines[4..] == [
    "Width called for: 240.00 - 0.00 = 240.00",
    "Chapel already holds 140.00 to 190.00: 240.00 - 50.00 = 190.00",
    "The lots' widths on paper: 80.00 + 160.00 = 240.00",
    "Prorate each running total, to the nearest hundredth:",
    "  through Agnew, 80.00 × 190.00 ÷ 240.00 = 63.33",
    "Agnew gets 63.33 ft: 0.00 to 63.33",
    "  through Baird, 240.00 × 190.00 ÷ 240.00 = 190.00",
    "Baird gets 190.00 - 63.33 = 126.67 ft: 63.33 to 140.00, 190.00 to 240.00",
  ]
}

test "a call that passes a corner is cut back" {
  exercise = Exercise { ..exercises[0], tract: Tract { ..exercises[0].tract, measured: 110 } }
  lines = work_out(exercise, arranged(exercise.tract, "A B")).flat_map(section => section.lines)
  expect lines.has("Less what lies outside the tract: 120.00 - 10.00 = 110.00")
  expect lines.has("Bell gets 0.00 ft")
}

fn findings(exercise: Exercise, sales: Str) -> List<Text> {
  strip = survey.lay_out(exercise.tract, arranged(exercise.tract, sales)).strip
  exercise.markers.map(marker => finding(marker, exercise.tract, strip))
}

test "a marker's finding names its line or measures the miss" {
  expect findings(exercises[0], "A B") == ["the nearest line is 11.60 ft to the east"]
  expect findings(exercises[4], "B A D C") == [
    "on the line between Ash and Brook",
    "on the line between Brook and unsold ground",
    "the nearest line is 4.12 ft to the west",
  ]
}

// Does each sum in a line as a calculator would, from left to right, and returns the last answer.
fn check_sums(line: Str) -> F64? {
  var value = 0.0, operator = "", answer: F64? = none
  for word in line.replace("(", "").replace(")", "").words() {
    number = word.to_float() else {
      operator = word
      continue
    }

    match operator {
      "+" => value += number
      "-" => value -= number
      "×" => value *= number
      "÷" => value /= number
      "=" => {
        expect (value - number).abs() < 0.005001  // Answers are rounded to a hundredth.
        answer = number
      }
      else => value = number
    }
  }

  answer
}

test "for every arrangement, each sum is right and the steps lead to what's on the ground" {
  set_time_limit(120s)
  exercise = exercises[each(0..exercises.size)]
  for arrangement in reachable(exercise.tract) {
    laid_out = survey.lay_out(exercise.tract, arrangement)
    sections = work_out(exercise, arrangement)
    lines = sections.flat_map(section => section.lines)
    for line in lines { _ = check_sums(line) }
    expect lines.any(line => line.ends_with("= {exercise.tract.measured} ft, as measured"))

    for id, sale in laid_out.sales {
      steps = sections[id + 1].lines
      deductions = steps.filter(step => step.starts_with("Width") or step.contains("already holds"))
      expect check_sums(deductions[deductions.size - 1]) == sale.available.text().to_float()
      for lot in sale.lots {
        (buyer, held) = (exercise.tract.deeds[lot].buyer, laid_out.strip.width_held(lot))
        expect steps.any(step => step.starts_with("{buyer} gets") and step.contains(" {held} ft"))
      }
    }
  }
}
