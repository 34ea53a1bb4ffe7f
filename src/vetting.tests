import ./catalog { exercise_for }
import ./ground { Feet, Station }
import ./helpers { markers_at, notation, tract_of }
import ./tract { Description }

fn flaw_of(tract: Tract, stations: [Station], subdivisions: Size) -> Flaw? {
  _ = vet(tract, markers_at(stations), subdivisions) catch flaw { return flaw }
  none
}

test "exercise 5 passes, and Brook came before Ash in each of its solutions" {
  key = vet(exercise_for(5).tract, exercise_for(5).markers, 1)
  expect key.solutions.map(notation).sorted() == ["B A CD", "B CD A", "CD B A"]
  expect key.precedence == Precedence { earlier: 1, later: 0 }
}

test "without its gun barrel, exercise 5 doesn't settle Ash's ground" {
  expect flaw_of(exercise_for(5).tract, [160, 268.37], 1) == :unsettled_ground
}

test "exercise 2 suits no level, since it's solved both with a subdivision and without" {
  expect flaw_of(exercise_for(2).tract, [100, 210], each(0, 1, 2)) == :wrong_subdivisions
}

test "a tract has to have a solution, which isn't the opening arrangement" {
  tract = tract_of(200, 190, [:from_west(0, 120), :from_east(0, 80)])
  expect flaw_of(tract, [110], 0) is none
  expect flaw_of(tract, [110.01], 0) == :unsolvable
  expect flaw_of(tract, [120], 0) == :starts_solved
}

test "order has to matter" {
  expect flaw_of(exercise_for(4).tract, [96.57, 144.85], 1) == :order_is_free
}

test "every buyer has to get some ground" {
  tract = tract_of(200, 190, [:from_west(0, 110), :from_west(80, 50), :from_east(0, 100)])
  expect flaw_of(tract, [99.52], 1) == :landless_buyer
}

test "no arrangement may shift a lot off its call, even one that isn't a solution" {
  tract = tract_of(400, 390, [
    :from_west(0, 200),
    :from_west(10, 200),
    :from_west(210, 30),
    :from_east(0, 160),
  ])
  expect flaw_of(tract, [10, 238.42], 1) == :stray_lot
}

test "the markers' rows and labels have to fit" {
  expect fits_the_screen(exercise_for(10).tract, markers_at([100, 200]))
  expect flaw_of(exercise_for(10).tract, each([100, 200, 300], [170, 100], [100, 440]), 2)
    == :crowded
}

test "a believable tract is 150 to 700 ft on paper, and is off by up to 5%" {
  frontages: List<(Feet, Feet, Bool)> = [
    (150, 142.50, true),
    (150, 142.49, false),
    (700, 735, true),
    (700, 735.01, false),
    (200, 200.01, true),
    (200, 200, false),
    (149.99, 150, false),
    (700.01, 700, false),
  ]
  for (on_paper, measured, expected) in frontages {
    expect is_believable(tract_of(on_paper, measured, [:from_west(0, 30)])) == expected
  }
}

test "a believable deed is 30 ft wide, between the corners and inside no other" {
  deeds: List<(Feet, Description, Bool)> = [
    (190, :from_west(160, 30), true),
    (190, :from_west(160, 29.99), false),
    (190, :from_west(160, 30.01), false),
    (210, :from_west(160, 40.01), false),
    (190, :from_west(70, 30), false),
  ]
  for (measured, deed, expected) in deeds {
    expect is_believable(tract_of(200, measured, [:from_west(0, 100), deed])) == expected
  }

  expect flaw_of(exercise_for(7).tract, [190], 2) == :unbelievable
}
