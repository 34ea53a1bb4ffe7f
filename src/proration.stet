// How lots that were created together share their ground.
import ./ground { Feet }

// Returns `available` × `part` ÷ `whole` to the nearest hundredth of a foot, with a half rounded
// up.
pub fn proportion(available: Feet, part: Feet, whole: Feet) -> Feet {
  require available >= 0 and part >= 0 and whole > 0
  claim is_rounded(result, available, part, whole)

  available.mul_div(part.units, whole.units, :half_up) else panic("a share fits as its whole does")
}

// Prorates each lot on its own. These shares may add up to a little more or less than `available`.
pub fn own_shares(available: Feet, widths: [Feet]) -> List<Feet> {
  require available >= 0 and widths.size > 0 and widths.all(width => width > 0)
  claim result.size == widths.size
  claim every lot, share in result { is_rounded(share, available, widths[lot], widths.sum()) }
  claim every lot, share in result {
    share.units == nearest_hundredths(available, widths[lot], widths.sum())
  }

  whole = widths.sum()
  widths.map(width => proportion(available, width, whole))
}

// Divides `available` among lots that have these widths on paper. Each gets its own share, except
// that one lot is adjusted for each hundredth that rounding would otherwise lose or invent.
pub fn prorate(available: Feet, widths: [Feet]) -> List<Feet> {
  require available >= 0 and widths.size > 0 and widths.all(width => width > 0)
  claim result.size == widths.size and result.sum() == available
  claim every share in result { share >= 0 }
  claim every lot, share in result { is_fair(share, available, widths[lot], widths.sum()) }
  claim keeps_own_shares(result, available, widths)
  claim adjusts_from_the_west(result, available, widths)

  var shares = own_shares(available, widths)
  var left_over = available - shares.sum()
  if left_over == 0 { return shares }

  // Markers in exercise 6 and in several practice tracts depend on which lots are adjusted, and the
  // worksheet teaches it.
  between_lines = widths_between_rounded_lines(available, widths)
  spec own = shares
  spec odd = left_over
  prove every lot, width in between_lines { -1 <= width.units - own[lot].units <= 1 }
  prove every lot, width in between_lines { width.units == difference_for(lot, available, widths) }
  for lot, width in between_lines {
    invariant shares.sum() + left_over == available
    invariant every at in lot..shares.size { shares[at] == own[at] }

    // No lot is passed over while there's a hundredth that it could take up.
    invariant every at in 0..lot { shares[at] == own[at] or shares[at] == between_lines[at] }
    invariant every at in 0..lot {
      if between_lines[at].units - own[at].units == odd.units.sign() and shares[at] == own[at] {
        left_over == 0 and every east in at..lot { shares[east] == own[east] }
      }
    }

    // The lots still to come can always take up what's left over.
    invariant left_over == 0
      or if odd > 0 {
        0 < left_over <= between_lines[lot..].sum() - own[lot..].sum()
      } else {
        between_lines[lot..].sum() - own[lot..].sum() <= left_over < 0
      }

    change = width - shares[lot]
    if (change > 0 and left_over > 0) or (change < 0 and left_over < 0) {
      shares[lot] = width
      left_over -= change
    }
  }

  shares
}

// Rounds the line after each lot, and not the lot's width, so these always add up.
fn widths_between_rounded_lines(available: Feet, widths: [Feet]) -> List<Feet> {
  require available >= 0 and widths.size > 0 and widths.all(width => width > 0)
  claim result.size == widths.size and result.sum() == available
  claim every share in result { share >= 0 }
  claim every lot, share in result { is_fair(share, available, widths[lot], widths.sum()) }
  claim has_rounded_lines(result, available, widths)
  claim every lot, share in result { share.units == difference_for(lot, available, widths) }

  whole = widths.sum()
  var shares = List<Feet>(), paper_line: Feet = 0, ground_line: Feet = 0
  for lot, width in widths {
    invariant paper_line == widths[..lot].sum() and ground_line == shares.sum()
    invariant is_rounded(ground_line, available, paper_line, whole)
    invariant shares.size == lot
    invariant ground_line.units == nearest_hundredths(available, paper_line, whole)
    invariant every at, share in shares { share.units == difference_for(at, available, widths) }
    invariant every count in 1..=lot {
      is_rounded(shares[..count].sum(), available, widths[..count].sum(), whole)
    }

    paper_line += width
    next_line = proportion(available, paper_line, whole)
    prove paper_line == widths[..lot + 1].sum()
    prove next_line.units == nearest_hundredths(available, paper_line, whole)
    prove next_line.units - ground_line.units == difference_for(lot, available, widths)
    shares.push(next_line - ground_line)
    ground_line = next_line
  }

  shares
}

// `share` is less than a hundredth of a foot away from `available` × `width` ÷ `whole`.
pub spec fn is_fair(share: Feet, available: Feet, width: Feet, whole: Feet) -> Bool {
  -whole.units < share.units * whole.units - available.units * width.units < whole.units
}

// Each lot has its own share, or else a hundredth more if those come to too little, or a hundredth
// less if they come to too much.
pub spec fn keeps_own_shares(shares: [Feet], available: Feet, widths: [Feet]) -> Bool {
  own = widths.map(width => nearest_hundredths(available, width, widths.sum()))
  left_over = available.units - own.sum()
  shares.size == widths.size and every lot, share in shares {
    share.units == own[lot] or share.units == own[lot] + left_over.sign()
  }
}

// An adjusted lot has the difference that the worksheet teaches. So has every lot to its west whose
// difference departs from its own share the same way.
pub spec fn adjusts_from_the_west(shares: [Feet], available: Feet, widths: [Feet]) -> Bool {
  own = widths.map(width => nearest_hundredths(available, width, widths.sum()))
  shares.size == widths.size and every lot, share in shares, west in 0..=lot {
    change = difference_for(west, available, widths) - own[west]
    if share.units != own[lot] and (west == lot or change == share.units - own[lot]) {
      shares[west].units == own[west] + change
    }
  }
}

// Prorates the lots to the west of this one, with it and without it, and subtracts.
spec fn difference_for(lot: Int, available: Feet, widths: [Feet]) -> Int {
  require 0 <= lot < widths.size

  nearest_hundredths(available, widths[..lot + 1].sum(), widths.sum())
    - nearest_hundredths(available, widths[..lot].sum(), widths.sum())
}

spec fn nearest_hundredths(available: Feet, width: Feet, whole: Feet) -> Int {
  if whole > 0 {
    (2 * width.units * available.units + whole.units) / (2 * whole.units)
  } else {
    0
  }
}

// The line after each lot is on the hundredth nearest its exact place, and a half goes east.
spec fn has_rounded_lines(shares: [Feet], available: Feet, widths: [Feet]) -> Bool {
  shares.size == widths.size and every count in 1..=shares.size {
    is_rounded(shares[..count].sum(), available, widths[..count].sum(), widths.sum())
  }
}

spec fn is_rounded(line: Feet, available: Feet, part: Feet, whole: Feet) -> Bool {
  -whole.units < 2 * (line.units * whole.units - available.units * part.units) <= whole.units
}

test "a shortage or a surplus is shared by width" {
  expect prorate(291, [100, 50, 150]) == [97, 48.50, 145.50]
  expect prorate(306, [100, 50, 150]) == [102, 51, 153]
}

test "each lot is rounded on its own, with a half going up" {
  expect prorate(402.75, [70, 95, 80, 65, 110]) == [67.13, 91.10, 76.71, 62.33, 105.48]
}

test "odd hundredths go where the rounded lines put them" {
  expect prorate(100, [50, 50, 50]) == [33.33, 33.34, 33.33]
  expect prorate(0.01, [50, 50]) == [0.01, 0]
  expect prorate(0, [50, 50]) == [0, 0]
}

test "only one lot is adjusted for each odd hundredth" {
  expect own_shares(100.02, [50, 50, 50, 50]) == [25.01, 25.01, 25.01, 25.01]
  expect prorate(100.02, [50, 50, 50, 50]) == [25.01, 25, 25.01, 25]

  // Rounding every line would change three of these.
  expect own_shares(375, [85, 130, 75, 110]) == [79.69, 121.88, 70.31, 103.13]
  expect prorate(375, [85, 130, 75, 110]) == [79.69, 121.87, 70.31, 103.13]
}
