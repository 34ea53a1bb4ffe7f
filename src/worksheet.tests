import ./course { exercises }
import ./helpers { arranged }

test "the tract's error is named a shortage, a surplus or no error" {
  verdicts = exercises[..3].map(exercise => tract_section(exercise.tract).lines[0])
  expect verdicts[0].ends_with(": 188.40 - 200.00 = -11.60 ft, a shortage")
  expect verdicts[1].ends_with(": 309.60 - 300.00 = 9.60 ft, a surplus")
  expect verdicts[2].ends_with(": 330.00 - 330.00 = 0.00 ft, no error")
}

test "a later deed's steps take off what the earlier one holds" {
  sections = work_out(exercises[0], arranged(exercises[0].tract, "B A"))
  expect sections[1].lines[1] == "  from (188.40 - 80.00 = 108.40) to 188.40"
  expect sections[2].heading == "Sale 2: Ames"
  expect sections[2].lines == [
    "Ames calls for the west 120 ft:",
    "  from 0.00 to 120.00",
    "Width called for: 120.00 - 0.00 = 120.00",
    "Bell already holds 108.40 to 120.00: 120.00 - 11.60 = 108.40",
    "Ames gets 108.40 ft: 0.00 to 108.40",
  ]
}

test "a subdivision's steps prorate what's left" {
  section = work_out(exercises[6], arranged(exercises[6].tract, "C AB DE"))[2]
  expect section.heading == "Sale 2: Agnew, Baird, created together"
  expect section.lines[4..] == [
    "Width called for: 240.00 - 0.00 = 240.00",
    "Chapel already holds 140.00 to 190.00: 240.00 - 50.00 = 190.00",
    "The lots' widths on paper: 80.00 + 160.00 = 240.00",
    "Prorate each lot, to the nearest hundredth:",
    "  Agnew: 80.00 × 190.00 ÷ 240.00 = 63.33",
    "  Baird: 160.00 × 190.00 ÷ 240.00 = 126.67",
    "Agnew gets 63.33 ft: 0.00 to 63.33",
    "Baird gets 126.67 ft: 63.33 to 140.00, 190.00 to 240.00",
  ]
}

test "shares that come to too little are printed as they are, and then adjusted" {
  expect work_out(exercises[5], arranged(exercises[5].tract, "D ABC"))[2].lines[10..] == [
    "  Adair: 110.00 × 256.90 ÷ 270.00 = 104.66",
    "  Blake: 70.00 × 256.90 ÷ 270.00 = 66.60",
    "  Cross: 90.00 × 256.90 ÷ 270.00 = 85.63",
    "In all: 104.66 + 66.60 + 85.63 = 256.89",
    "The lots have to fill exactly 256.90 ft, so adjust for rounding:",
    "  To choose, try each lot from west to east until the shares add up.",
    "  Prorate the total paper width of the lots to its west.",
    "  Prorate that again with its own width added, and subtract.",
    "  If the difference is more than its own sum gave, the lot gets that.",
    "  Blake gains a hundredth: 66.60 + 0.01 = 66.61",
    "    The lots to the west: 110.00 × 256.90 ÷ 270.00 = 104.66",
    "    With this lot added: 180.00 × 256.90 ÷ 270.00 = 171.27",
    "    The difference: 171.27 - 104.66 = 66.61",
    "Adair gets 104.66 ft: 0.00 to 104.66",
    "Blake gets 66.61 ft: 104.66 to 171.27",
    "Cross gets 85.63 ft: 171.27 to 256.90",
  ]
}

test "two halves both go up, and then the east lot gives a hundredth back" {
  expect work_out(exercises[3], arranged(exercises[3].tract, "A BC"))[2].lines[7..] == [
    "  Birch: 50.00 × 189.70 ÷ 200.00 = 47.43",
    "  Cobb: 150.00 × 189.70 ÷ 200.00 = 142.28",
    "In all: 47.43 + 142.28 = 189.71",
    "The lots have to fill exactly 189.70 ft, so adjust for rounding:",
    "  To choose, try each lot from west to east until the shares add up.",
    "  Prorate the total paper width of the lots to its west.",
    "  Prorate that again with its own width added, and subtract.",
    "  If the difference is less than its own sum gave, the lot gets that.",
    "  Cobb loses a hundredth: 142.28 - 0.01 = 142.27",
    "    The lots to the west: 50.00 × 189.70 ÷ 200.00 = 47.43",
    "    With this lot added: 200.00 × 189.70 ÷ 200.00 = 189.70",
    "    The difference: 189.70 - 47.43 = 142.27",
    "Birch gets 47.43 ft: 100.00 to 147.43",
    "Cobb gets 142.27 ft: 147.43 to 289.70",
  ]
}

test "a call that passes a corner is cut back" {
  exercise = Exercise { ..exercises[0], tract: Tract { ..exercises[0].tract, measured: 110 } }
  lines = work_out(exercise, arranged(exercise.tract, "A B")).flat_map(section => section.lines)
  expect lines.has("Less what lies outside the tract: 120.00 - 10.00 = 110.00")
  expect lines.has("Bell gets 0.00 ft")
}

fn findings(exercise: Exercise, sales: Str) -> List<Text> {
  strip = survey.lay_out(exercise.tract, arranged(exercise.tract, sales)).strip
  exercise.markers.map(marker => finding(marker, exercise.tract, strip))
}

test "a marker's finding names its line or measures the miss" {
  expect findings(exercises[0], "A B") == ["the nearest line is 11.60 ft to the east"]
  expect findings(exercises[4], "B A D C") == [
    "on the line between Ash and Brook",
    "on the line between Brook and unsold ground",
    "the nearest line is 4.12 ft to the west",
  ]
}
