// Distances and stretches of frontage along the road.

// A distance, exact to a hundredth of a foot.
pub type Feet = Decimal(2)

pub fn with_sign(change: Feet) -> Text {
  if change > 0 { "+{change}" } else { "{change}" }
}

// A place on the road, as its distance east of the tract's west corner.
pub type Station = Feet where it >= 0

// The frontage between two lines, which are measured as stations are. A deed's lines may fall
// outside the tract. It's empty unless `west` is less than `east`.
pub data Span { west: Feet, east: Feet }

pub Span is Shown {
  fn text(self) -> Text { "{@west} to {@east}" }
}

pub fn Span.is_empty(self) -> Bool { @east <= @west }

pub fn Span.width(self) -> Feet {
  if @is_empty() { 0 } else { @east - @west }
}

// Returns whether this includes the hundredth of a foot that's just east of `station`.
pub fn Span.covers(self, station: Feet) -> Bool { @west <= station < @east }

// Returns whether the two share any ground, or just a line.
pub fn Span.touches(self, other: Span) -> Bool { @west <= other.east and other.west <= @east }

pub fn Span.encloses(self, other: Span) -> Bool { @west <= other.west and other.east <= @east }

pub fn Span.overlap(self, other: Span) -> Span {
  claim every station: Feet {
    result.covers(station) == (@covers(station) and other.covers(station))
  }

  Span { west: max(@west, other.west), east: min(@east, other.east) }
}

test "spans that only touch don't overlap" {
  lot = Span { west: 10, east: 25.50 }
  expect lot.overlap(Span { west: 20, east: 40 }).width() == 5.50
  expect lot.overlap(Span { west: 25.50, east: 40 }).is_empty()
  expect lot.overlap(Span { west: 30, east: 40 }).width() == 0
  expect "{lot}" == "10.00 to 25.50"
}
