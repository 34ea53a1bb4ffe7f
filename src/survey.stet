// The exercise's rules, which turn an arrangement of deeds into boundaries on the ground.
import ./arrangement { Arrangement, SaleId }
import ./ground { Feet, Span }
import ./proration
import ./strip { DeedId, Strip }
import ./tract { Tract }

// What one sale called for, how much of that was still unsold, and what each of its lots got.
pub data Sale { lots: List<DeedId>, call: Span, available: Feet, shares: List<Feet> }

pub data Survey { sales: List<Sale>, strip: Strip }

// Satisfies the sales one at a time, from the earliest.
pub fn lay_out(tract: Tract, arrangement: Arrangement) -> Survey {
  require arrangement.sale_of.size == tract.deeds.size
  claim result.strip.frontage == tract.measured
  claim result.sales.size == arrangement.sale_count

  // A later deed never holds ground that an earlier one calls for.
  claim every earlier in 0..tract.deeds.size, later in 0..tract.deeds.size, station: Feet {
    if arrangement.sale_of[earlier] < arrangement.sale_of[later]
        and tract.call(earlier).covers(station) {
      not result.strip.holds(later, station)
    }
  }

  // No ground that a deed calls for is left unsold.
  claim every deed in 0..tract.deeds.size, station: Feet {
    if tract.call(deed).covers(station) { not result.strip.is_unsold(station) }
  }

  // Nobody holds ground outside their sale's call.
  claim every deed in 0..tract.deeds.size, station: Feet {
    if result.strip.holds(deed, station) {
      result.sales[arrangement.sale_of[deed]].call.covers(station)
    }
  }

  var strip = Strip.new(tract.measured), sales = List<Sale>()
  for sale in 0..arrangement.sale_count {
    invariant sales.size == sale and strip.frontage == tract.measured
    invariant every deed in 0..tract.deeds.size, station: Feet {
      if arrangement.sale_of[deed] < sale and tract.call(deed).covers(station) {
        not strip.is_unsold(station)
      }
    }

    invariant every deed in 0..tract.deeds.size, station: Feet {
      if strip.holds(deed, station) {
        arrangement.sale_of[deed] < sale and sales[arrangement.sale_of[deed]].call.covers(station)
      }
    }

    invariant every earlier in 0..tract.deeds.size, later in 0..tract.deeds.size, station: Feet {
      if arrangement.sale_of[earlier] < arrangement.sale_of[later]
          and tract.call(earlier).covers(station) {
        not strip.holds(later, station)
      }
    }

    sales.push(sell(edit strip, tract, arrangement.lots(sale)))
  }

  Survey { sales, strip }
}

// Shares whatever is unsold within the lots' call among them. A lone deed's share is all of it.
fn sell(edit strip: Strip, tract: Tract, lots: [DeedId]) -> Sale {
  claim strip.frontage == old strip.frontage
  claim result.lots == lots and result.call == tract.joint_call(lots)
  claim every other: DeedId, station: Feet {
    if (old strip).holds(other, station) { strip.holds(other, station) }
  }

  claim every station: Feet {
    if strip.is_unsold(station) {
      (old strip).is_unsold(station) and not result.call.covers(station)
    }
  }

  claim every deed: DeedId, station: Feet {
    if strip.holds(deed, station) and not (old strip).holds(deed, station) {
      lots.has(deed) and result.call.covers(station) and (old strip).is_unsold(station)
    }
  }

  call = tract.joint_call(lots)
  available = strip.width_unsold(call)
  shares = proration.prorate(available, lots.map(lot => tract.paper_width(lot)))
  for index, lot in lots {
    invariant strip.hundredths_unsold(call) == shares[index..].sum().units

    strip.grant(lot, call, shares[index])
  }

  Sale { lots, call, available, shares }
}
