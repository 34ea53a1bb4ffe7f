// How lots that were created together share their ground.
import ./ground { Feet }

// Returns `available` × `part` ÷ `whole` to the nearest hundredth of a foot, with a half rounded
// up.
fn proportion(available: Feet, part: Feet, whole: Feet) -> Feet {
  require available >= 0 and part >= 0 and whole > 0
  claim is_rounded(result, available, part, whole)

  available.mul_div(part.units, whole.units, :half_up) else panic("a share fits as its whole does")
}

// Divides `available` among lots that have these widths on paper. It's the line after each lot
// that's rounded, and not the lot's width, so rounding never loses or invents a hundredth.
pub fn prorate(available: Feet, widths: [Feet]) -> List<Feet> {
  require available >= 0 and widths.size > 0 and widths.all(width => width > 0)
  claim result.size == widths.size and result.sum() == available
  claim every share in result { share >= 0 }
  claim every lot, share in result { is_fair(share, available, widths[lot], widths.sum()) }
  claim has_rounded_lines(result, available, widths)

  whole = widths.sum()
  var shares = List<Feet>(), paper_line: Feet = 0, ground_line: Feet = 0
  for lot, width in widths {
    invariant paper_line == widths[..lot].sum() and ground_line == shares.sum()
    invariant is_rounded(ground_line, available, paper_line, whole)
    invariant shares.size == lot
    invariant every count in 1..=lot {
      is_rounded(shares[..count].sum(), available, widths[..count].sum(), whole)
    }

    paper_line += width
    next_line = proportion(available, paper_line, whole)
    shares.push(next_line - ground_line)
    ground_line = next_line
  }

  shares
}

// `share` is less than a hundredth of a foot away from `available` × `width` ÷ `whole`.
pub spec fn is_fair(share: Feet, available: Feet, width: Feet, whole: Feet) -> Bool {
  -whole.units < share.units * whole.units - available.units * width.units < whole.units
}

// The line after each lot is on the hundredth nearest its exact place, and a half goes east. So
// the lots' small errors never build up along the road.
pub spec fn has_rounded_lines(shares: [Feet], available: Feet, widths: [Feet]) -> Bool {
  shares.size == widths.size and every count in 1..=shares.size {
    is_rounded(shares[..count].sum(), available, widths[..count].sum(), widths.sum())
  }
}

spec fn is_rounded(line: Feet, available: Feet, part: Feet, whole: Feet) -> Bool {
  -whole.units < 2 * (line.units * whole.units - available.units * part.units) <= whole.units
}

test "a shortage or a surplus is shared by width" {
  expect prorate(291, [100, 50, 150]) == [97, 48.50, 145.50]
  expect prorate(306, [100, 50, 150]) == [102, 51, 153]
}

test "odd hundredths go where the rounded lines put them" {
  expect prorate(100, [50, 50, 50]) == [33.33, 33.34, 33.33]
  expect prorate(0.01, [50, 50]) == [0.01, 0]
  expect prorate(0, [50, 50]) == [0, 0]
}
