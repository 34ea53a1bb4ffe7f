// Examples of the arithmetic's wording. worksheet_audit.tests checks it for every arrangement.
import ./catalog { Number, exercise_for }
import ./helpers { arranged, notation }
import ./player {
  arithmetic_lines, down, go_to, keys_from_hint, nest_next, play, screen_after, single_spaced,
  table_rows,
}

test "the first exercise's arithmetic, word for word" {
  expect arithmetic_lines("l") == [
    "The tract",
    "Measured, less the paper frontage: 188.40 - 200.00 = -11.60 ft, a shortage",
    "Lines are given in feet east of the west corner.",
    "Sale 1: Bell",
    "Bell calls for the east 80 ft:",
    "from (188.40 - 80.00 = 108.40) to 188.40",
    "Width called for: 188.40 - 108.40 = 80.00",
    "Bell gets 80.00 ft: 108.40 to 188.40",
    "Sale 2: Ames",
    "Ames calls for the west 120 ft:",
    "from 0.00 to 120.00",
    "Width called for: 120.00 - 0.00 = 120.00",
    "Bell already holds 108.40 to 120.00: 120.00 - 11.60 = 108.40",
    "Ames gets 108.40 ft: 0.00 to 108.40",
    "Gain or loss: ground held, less the width on paper",
    "Ames: 108.40 - 120.00 = -11.60",
    "Bell: 80.00 - 80.00 = 0.00",
    "The check",
    "Parcels: 108.40 + 80.00 = 188.40",
    "Sold and unsold: 188.40 + 0.00 = 188.40 ft, as measured",
    "The markers",
    "Iron pipe at 108.40: on the line between Ames and Bell",
  ]
}

test "the tract's error is named a shortage, a surplus or no error" {
  verdicts = [1, 2, 3].map(number => tract_section(exercise_for(number).tract).lines[0])
  expect verdicts[0].ends_with(": 188.40 - 200.00 = -11.60 ft, a shortage")
  expect verdicts[1].ends_with(": 309.60 - 300.00 = 9.60 ft, a surplus")
  expect verdicts[2].ends_with(": 330.00 - 330.00 = 0.00 ft, no error")
}

fn sections_for(number: Number, sales: Str) -> List<Section> {
  exercise = exercise_for(number)
  work_out(exercise, arranged(exercise.tract, sales))
}

test "a later deed's steps take off what the earlier one holds" {
  sections = sections_for(1, "B A")
  expect sections[1].lines[1] == "  from (188.40 - 80.00 = 108.40) to 188.40"
  expect sections[2].heading == "Sale 2: Ames"
  expect sections[2].lines == [
    "Ames calls for the west 120 ft:",
    "  from 0.00 to 120.00",
    "Width called for: 120.00 - 0.00 = 120.00",
    "Bell already holds 108.40 to 120.00: 120.00 - 11.60 = 108.40",
    "Ames gets 108.40 ft: 0.00 to 108.40",
  ]
}

test "a call that passes a corner is cut back" {
  exercise = Exercise { ..exercise_for(1), tract: Tract { ..exercise_for(1).tract, measured: 110 } }
  lines = work_out(exercise, arranged(exercise.tract, "A B")).flat_map(section => section.lines)
  expect lines.has("Less what lies outside the tract: 120.00 - 10.00 = 110.00")
  expect lines.has("Bell gets 0.00 ft")
}

fn sums_after(keys: Str) -> List<Text> { arithmetic_lines(keys).filter(line => line.contains("×")) }

test "each lot's sum uses its own width, and there's no running total" {
  keys = go_to(4) + nest_next.repeat(2)
  expect screen_after(keys).contains("Solved")
  expect sums_after(keys) == [
    "Avery: 100.00 × 289.70 ÷ 300.00 = 96.57",
    "Birch: 50.00 × 289.70 ÷ 300.00 = 48.28",
    "Cobb: 150.00 × 289.70 ÷ 300.00 = 144.85",
  ]

  lines = arithmetic_lines(keys)
  expect lines.has("Birch gets 48.28 ft: 96.57 to 144.85")
  expect not lines.any(line => line.contains("through"))
}

test "a share that ends in half a hundredth goes up" {
  keys = go_to(8) + nest_next.repeat(4)
  expect sums_after(keys)[0] == "Allen: 70.00 × 402.75 ÷ 420.00 = 67.13"
  expect arithmetic_lines(keys).has("Burke gets 91.10 ft: 67.13 to 158.23")
  expect table_rows(screen_after(keys)) == [
    "1 ┬─ Allen 67.13",
    "├─ Burke 91.10",
    "├─ Chase 76.71",
    "├─ Doyle 62.33",
    "└─ Eaton 105.48",
  ]
}

// Returns the names on the map, followed by the widths.
fn map_words(screen: Str) -> Text {
  rows = screen.lines().filter(line => line.contains("│"))
  single_spaced(rows[..2].join("").replace("│", " ").replace("·", " "))
}

test "the map, the table and the findings follow each lot's own sum" {
  keys = go_to(100) + nest_next.repeat(3)
  expect sums_after(keys)[1] == "Bailey: 90.00 × 404.69 ÷ 430.00 = 84.70"

  screen = screen_after(keys)
  expect map_words(screen) == "Abel Bailey Curtis Drew 94.11 84.70 103.53 122.35"
  expect table_rows(screen)
    == ["1 ┬─ Abel 94.11", "├─ Bailey 84.70", "├─ Curtis 103.53", "└─ Drew 122.35"]
  expect screen.lines().any(line => {
    line.contains("Granite post") and line.contains("the nearest line is 0.88 ft to the west")
  })
}

test "deeds that were sold alone have no such sum" {
  keys = go_to(247) + keys_from_hint(247)
  expect screen_after(keys).contains("Solved")
  expect sums_after(keys)
    == ["Bowen: 70.00 × 126.31 ÷ 190.00 = 46.54", "Conway: 120.00 × 126.31 ÷ 190.00 = 79.77"]
}

test "a subdivision's steps prorate what's left" {
  section = sections_for(7, "C AB DE")[2]
  expect section.heading == "Sale 2: Agnew, Baird, created together"
  expect section.lines[4..] == [
    "Width called for: 240.00 - 0.00 = 240.00",
    "Chapel already holds 140.00 to 190.00: 240.00 - 50.00 = 190.00",
    "The lots' widths on paper: 80.00 + 160.00 = 240.00",
    "Prorate each lot, to the nearest hundredth:",
    "  Agnew: 80.00 × 190.00 ÷ 240.00 = 63.33",
    "  Baird: 160.00 × 190.00 ÷ 240.00 = 126.67",
    "Agnew gets 63.33 ft: 0.00 to 63.33",
    "Baird gets 126.67 ft: 63.33 to 140.00, 190.00 to 240.00",
  ]
}

test "a lot in two pieces has one sum" {
  keys = go_to(7) + down + down + "ee" + (down + nest_next).repeat(2)
  expect notation(play(keys).0.attempt().arrangement) == "C AB DE"
  expect screen_after(keys).contains("Solved")

  sums = sums_after(keys)
  expect sums.map(sum => sum.cut(':').0) == ["Agnew", "Baird", "Dove", "Ellis"]
  expect sums[2..]
    == ["Dove: 80.00 × 151.30 ÷ 140.00 = 86.46", "Ellis: 60.00 × 151.30 ÷ 140.00 = 64.84"]
}

test "shares that add up need no word about adjusting" {
  expect arithmetic_lines(go_to(4) + nest_next.repeat(2)).join("\n").contains("""
    Width called for: 289.70 - 0.00 = 289.70
    The lots' widths on paper: 100.00 + 50.00 + 150.00 = 300.00
    Prorate each lot, to the nearest hundredth:
    Avery: 100.00 × 289.70 ÷ 300.00 = 96.57
    Birch: 50.00 × 289.70 ÷ 300.00 = 48.28
    Cobb: 150.00 × 289.70 ÷ 300.00 = 144.85
    Avery gets 96.57 ft: 0.00 to 96.57
    Birch gets 48.28 ft: 96.57 to 144.85
    Cobb gets 144.85 ft: 144.85 to 289.70
    Gain or loss: ground held, less the width on paper
    """)
}

test "shares that come to too little are printed as they are, and then adjusted" {
  expect sections_for(6, "D ABC")[2].lines[10..] == [
    "  Adair: 110.00 × 256.90 ÷ 270.00 = 104.66",
    "  Blake: 70.00 × 256.90 ÷ 270.00 = 66.60",
    "  Cross: 90.00 × 256.90 ÷ 270.00 = 85.63",
    "In all: 104.66 + 66.60 + 85.63 = 256.89",
    "The lots have to fill exactly 256.90 ft, so adjust for rounding:",
    "  To choose, try each lot from west to east until the shares add up.",
    "  Prorate the total paper width of the lots to its west.",
    "  Prorate that again with its own width added, and subtract.",
    "  If the difference is more than its own sum gave, the lot gets that.",
    "  Blake gains a hundredth: 66.60 + 0.01 = 66.61",
    "    The lots to the west: 110.00 × 256.90 ÷ 270.00 = 104.66",
    "    With this lot added: 180.00 × 256.90 ÷ 270.00 = 171.27",
    "    The difference: 171.27 - 104.66 = 66.61",
    "Adair gets 104.66 ft: 0.00 to 104.66",
    "Blake gets 66.61 ft: 104.66 to 171.27",
    "Cross gets 85.63 ft: 171.27 to 256.90",
  ]
}

test "the hundredth that Blake gains is in the table, and solves the exercise" {
  screen = screen_after(go_to(6) + nest_next.repeat(2) + "l")
  expect screen.contains("Solved") and table_rows(screen)[2] == "├─ Blake 66.61"
}

test "two halves both go up, and then the east lot gives a hundredth back" {
  expect sections_for(4, "A BC")[2].lines[7..] == [
    "  Birch: 50.00 × 189.70 ÷ 200.00 = 47.43",
    "  Cobb: 150.00 × 189.70 ÷ 200.00 = 142.28",
    "In all: 47.43 + 142.28 = 189.71",
    "The lots have to fill exactly 189.70 ft, so adjust for rounding:",
    "  To choose, try each lot from west to east until the shares add up.",
    "  Prorate the total paper width of the lots to its west.",
    "  Prorate that again with its own width added, and subtract.",
    "  If the difference is less than its own sum gave, the lot gets that.",
    "  Cobb loses a hundredth: 142.28 - 0.01 = 142.27",
    "    The lots to the west: 50.00 × 189.70 ÷ 200.00 = 47.43",
    "    With this lot added: 200.00 × 189.70 ÷ 200.00 = 189.70",
    "    The difference: 189.70 - 47.43 = 142.27",
    "Birch gets 47.43 ft: 100.00 to 147.43",
    "Cobb gets 142.27 ft: 147.43 to 289.70",
  ]
}

test "two lots that each lose a hundredth have three sums each" {
  keys = go_to(265) + nest_next.repeat(3)
  expect arithmetic_lines(keys).join("\n").contains("""
    If the difference is less than its own sum gave, the lot gets that.
    Bishop loses a hundredth: 100.63 - 0.01 = 100.62
    The lots to the west: 55.00 × 385.00 ÷ 440.00 = 48.13
    With this lot added: 170.00 × 385.00 ÷ 440.00 = 148.75
    The difference: 148.75 - 48.13 = 100.62
    Dorsey loses a hundredth: 126.88 - 0.01 = 126.87
    The lots to the west: 295.00 × 385.00 ÷ 440.00 = 258.13
    With this lot added: 440.00 × 385.00 ÷ 440.00 = 385.00
    The difference: 385.00 - 258.13 = 126.87
    Adams gets 48.13 ft
    """)
}

fn findings(exercise: Exercise, sales: Str) -> List<Text> {
  strip = survey.lay_out(exercise.tract, arranged(exercise.tract, sales)).strip
  exercise.markers.map(marker => finding(marker, exercise.tract, strip))
}

test "a marker's finding names its line or measures the miss" {
  expect findings(exercise_for(1), "A B") == ["the nearest line is 11.60 ft to the east"]
  expect findings(exercise_for(5), "B A D C") == [
    "on the line between Ash and Brook",
    "on the line between Brook and unsold ground",
    "the nearest line is 4.12 ft to the west",
  ]
}

test "a marker in the middle of a gap of two hundredths is unmatched" {
  keys = go_to(303) + down + down + nest_next.repeat(3) + down + "ll"
  (app, screen) = play(keys)
  expect notation(app.attempt().arrangement) == "B CDEF A"
  expect arithmetic_lines(keys).has("Unsold gap: 120.02 - 120.00 = 0.02")
  expect screen.contains("✗ Gun barrel at 120.01: the nearest line is 0.01 ft to the east")
  expect screen.contains("✓ Granite post at 490.14") and not screen.contains("Solved")
  expect map_words(screen).starts_with("Arnold gap Bowen")
    and map_words(screen).contains("120.00 0.02")
}
