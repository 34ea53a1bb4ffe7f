// The three deeds fit together exactly if the tract measures 300 ft.
fn three_deeds(measured: Feet) -> Tract {
  Tract {
    on_paper: 300,
    measured,
    deeds: [
      Deed { buyer: "Ames", description: :from_west(0, 100) },
      Deed { buyer: "Bell", description: :from_east(80, 120) },
      Deed { buyer: "Cole", description: :all_but(220, 0) },
    ],
  }
}

test "deeds that fit on paper overlap when the measurement differs" {
  expect three_deeds(300).disputes().is_empty()
  expect three_deeds(291.50).disputes() == [Span { west: 91.50, east: 100 }]
  expect three_deeds(304).disputes() == [Span { west: 220, east: 224 }]
}

test "a deed for all but a part changes width with the tract, though not on paper" {
  tract = three_deeds(291.50)
  expect tract.call(2) == Span { west: 220, east: 291.50 }
  expect tract.paper_width(2) == 80
  expect tract.joint_call([1, 2]) == Span { west: 91.50, east: 291.50 }
}

test "descriptions read as deeds do" {
  expect "{Description.from_west(0, 100)}" == "the west 100 ft"
  expect "{Description.from_west(100, 82.50)}" == "the east 82.5 of the west 182.5 ft"
  expect "{Description.from_east(0, 60)}" == "the east 60 ft"
  expect "{Description.from_east(60, 40)}" == "the west 40 of the east 100 ft"
  expect "{Description.all_but(0, 90)}" == "all but the east 90 ft"
  expect "{Description.all_but(70, 0)}" == "all but the west 70 ft"
  expect "{Description.all_but(70, 90)}" == "all but west 70 and east 90 ft"
}

fn is_accepted(descriptions: [Description]) -> Bool {
  runs_west_to_east(descriptions.map(description => Deed { buyer: "", description }), 100)
}

test "deeds are listed by their west lines on paper, and a tie may go either way" {
  expect is_accepted([]) and is_accepted([:from_east(60, 40), :from_west(0.01, 10)])
  expect not is_accepted([:from_west(0.01, 10), :from_east(60, 40)])
  expect not is_accepted([:from_west(0, 30), :from_east(0, 30), :all_but(30, 30)])
  expect is_accepted([:from_west(0, 30), :from_west(0, each(20, 30, 40))])
}

test "a deed has to describe some ground on paper" {
  expect is_accepted([:all_but(50, 49.99)])
  expect not is_accepted([:all_but(50, each(50, 60))])
  expect not is_accepted([:from_west(10, 0)])
}
