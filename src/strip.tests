test "a grant from the middle leaves a gap on each side" {
  var strip = Strip.new(100)
  strip.grant(0, Span { west: 40, east: 60 }, 20)
  expect strip.gaps == [Span { west: 0, east: 40 }, Span { west: 60, east: 100 }]
  expect strip.holder(39.99) is none and strip.holder(40) == 0
  expect strip.holder(59.99) == 0 and strip.holder(60) is none
}

test "a later grant steps over an earlier one" {
  var strip = Strip.new(100)
  strip.grant(0, Span { west: 40, east: 60 }, 20)
  call = Span { west: 30, east: 120 }
  expect strip.width_unsold(call) == 50

  strip.grant(1, call, 25.25)
  expect strip.parcels.map(parcel => "{parcel.span}")
    == ["40.00 to 60.00", "30.00 to 40.00", "60.00 to 75.25"]
  expect strip.width_held(0) == 20 and strip.width_held(1) == 25.25
  expect strip.width_unsold(call) == 24.75
}
