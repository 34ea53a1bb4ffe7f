// How lots that were created together share their ground.
//
// Each lot's own share is prorated and rounded by itself. If those don't add up to the ground, lots
// are tried from the west, and one gets its difference instead if that takes up an odd hundredth.
// The arithmetic page teaches the same steps in the same words.
import ./ground { Feet }

// Returns `available` × `part` ÷ `whole` to the nearest hundredth of a foot, with a half rounded
// up.
pub fn proportion(available: Feet, part: Feet, whole: Feet) -> Feet {
  require available >= 0 and part >= 0 and whole > 0
  claim result.units == nearest_hundredths(available, part, whole)

  available.mul_div(part.units, whole.units, :half_up) else panic("a share fits as its whole does")
}

// Prorates each lot on its own. These shares may add up to a little more or less than `available`.
pub fn own_shares(available: Feet, widths: [Feet]) -> List<Feet> {
  require available >= 0 and widths.size > 0 and widths.all(width => width > 0)
  claim result.size == widths.size
  claim every lot, share in result {
    share.units == nearest_hundredths(available, widths[lot], widths.sum())
  }

  whole = widths.sum()
  widths.map(width => proportion(available, width, whole))
}

// Divides `available` among lots that have these widths on paper. Each gets its own share, except
// that one lot is adjusted for each hundredth that rounding would otherwise lose or invent.
pub fn prorate(available: Feet, widths: [Feet]) -> List<Feet> {
  require available >= 0 and widths.size > 0 and widths.all(width => width > 0)
  claim result.size == widths.size and result.sum() == available
  claim every share in result { share >= 0 }
  claim every lot, share in result { is_fair(share, available, widths[lot], widths.sum()) }
  claim keeps_own_shares(result, available, widths)
  claim adjusts_from_the_west(result, available, widths)

  var shares = own_shares(available, widths)
  var left_over = available - shares.sum()
  if left_over == 0 { return shares }

  // Markers in exercise 6 and in several practice tracts depend on which lots are adjusted, and the
  // worksheet teaches it.
  differences = lot_differences(available, widths)
  spec own = shares
  spec odd = left_over
  prove every lot, difference in differences { -1 <= difference.units - own[lot].units <= 1 }
  prove every lot, difference in differences {
    difference.units == difference_for(lot, available, widths)
  }

  for lot, difference in differences {
    invariant shares.sum() + left_over == available
    invariant every at in lot..shares.size { shares[at] == own[at] }

    // No lot is passed over while there's a hundredth that it could take up.
    invariant every at in 0..lot { shares[at] == own[at] or shares[at] == differences[at] }
    invariant every at in 0..lot {
      if differences[at].units - own[at].units == odd.units.sign() and shares[at] == own[at] {
        left_over == 0 and every east in at..lot { shares[east] == own[east] }
      }
    }

    // The lots still to come can always take up what's left over.
    invariant left_over == 0
      or if odd > 0 {
        0 < left_over <= differences[lot..].sum() - own[lot..].sum()
      } else {
        differences[lot..].sum() - own[lot..].sum() <= left_over < 0
      }

    change = difference - shares[lot]
    if (change > 0 and left_over > 0) or (change < 0 and left_over < 0) {
      shares[lot] = difference
      left_over -= change
    }
  }

  shares
}

// Returns each lot's difference: the share of the lots to its west with it added, less their share
// without it. Together these span the ground, so enough of them qualify to take up every odd
// hundredth.
fn lot_differences(available: Feet, widths: [Feet]) -> List<Feet> {
  require available >= 0 and widths.size > 0 and widths.all(width => width > 0)
  claim result.size == widths.size and result.sum() == available
  claim every lot, difference in result {
    difference.units == difference_for(lot, available, widths)
  }

  claim every difference in result { difference >= 0 }
  claim every lot, difference in result {
    is_fair(difference, available, widths[lot], widths.sum())
  }

  whole = widths.sum()
  var differences = List<Feet>(), west_width: Feet = 0, west_share: Feet = 0
  for lot, width in widths {
    invariant west_width == widths[..lot].sum() and west_share == differences.sum()
    invariant differences.size == lot
    invariant west_share.units == nearest_hundredths(available, west_width, whole)
    invariant every at, done in differences { done.units == difference_for(at, available, widths) }

    west_width += width
    with_lot = proportion(available, west_width, whole)
    prove west_width == widths[..lot + 1].sum()
    prove with_lot.units == nearest_hundredths(available, west_width, whole)
    prove with_lot.units - west_share.units == difference_for(lot, available, widths)
    differences.push(with_lot - west_share)
    west_share = with_lot
  }

  differences
}

// `share` is less than a hundredth of a foot away from `available` × `width` ÷ `whole`.
pub spec fn is_fair(share: Feet, available: Feet, width: Feet, whole: Feet) -> Bool {
  -whole.units < share.units * whole.units - available.units * width.units < whole.units
}

// Each lot has its own share, or else a hundredth more if those come to too little, or a hundredth
// less if they come to too much.
pub spec fn keeps_own_shares(shares: [Feet], available: Feet, widths: [Feet]) -> Bool {
  own = widths.map(width => nearest_hundredths(available, width, widths.sum()))
  left_over = available.units - own.sum()
  shares.size == widths.size and every lot, share in shares {
    share.units == own[lot] or share.units == own[lot] + left_over.sign()
  }
}

// An adjusted lot has the difference that the worksheet teaches. So has every lot to its west whose
// difference departs from its own share the same way.
pub spec fn adjusts_from_the_west(shares: [Feet], available: Feet, widths: [Feet]) -> Bool {
  own = widths.map(width => nearest_hundredths(available, width, widths.sum()))
  shares.size == widths.size and every lot, share in shares, west in 0..=lot {
    change = difference_for(west, available, widths) - own[west]
    if share.units != own[lot] and (west == lot or change == share.units - own[lot]) {
      shares[west].units == own[west] + change
    }
  }
}

// Prorates the lots to the west of this one, with it and without it, and subtracts. This is what
// `lot_differences` is checked against, so the two mustn't share their working.
spec fn difference_for(lot: Int, available: Feet, widths: [Feet]) -> Int {
  require 0 <= lot < widths.size

  nearest_hundredths(available, widths[..lot + 1].sum(), widths.sum())
    - nearest_hundredths(available, widths[..lot].sum(), widths.sum())
}

// `available` × `width` ÷ `whole` in hundredths, to the nearest, with a half going up.
spec fn nearest_hundredths(available: Feet, width: Feet, whole: Feet) -> Int {
  if whole > 0 {
    (2 * width.units * available.units + whole.units) / (2 * whole.units)
  } else {
    0
  }
}

test "a shortage or a surplus is shared by width" {
  expect prorate(291, [100, 50, 150]) == [97, 48.50, 145.50]
  expect prorate(306, [100, 50, 150]) == [102, 51, 153]
}

test "each lot is rounded on its own, with a half going up" {
  expect prorate(402.75, [70, 95, 80, 65, 110]) == [67.13, 91.10, 76.71, 62.33, 105.48]
}

test "an odd hundredth goes to the first lot whose difference takes it up" {
  expect prorate(100, [50, 50, 50]) == [33.33, 33.34, 33.33]
  expect prorate(0.01, [50, 50]) == [0.01, 0]
  expect prorate(0, [50, 50]) == [0, 0]
}

test "only one lot is adjusted for each odd hundredth" {
  expect own_shares(100.02, [50, 50, 50, 50]) == [25.01, 25.01, 25.01, 25.01]
  expect prorate(100.02, [50, 50, 50, 50]) == [25.01, 25, 25.01, 25]

  // Three of these lots' differences aren't their own shares.
  expect own_shares(375, [85, 130, 75, 110]) == [79.69, 121.88, 70.31, 103.13]
  expect prorate(375, [85, 130, 75, 110]) == [79.69, 121.87, 70.31, 103.13]
}
