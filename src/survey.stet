// The exercise's rules, which turn an arrangement of deeds into boundaries on the ground.
import ./arrangement { Arrangement, SaleId }
import ./ground { Feet, Span }
import ./proration
import ./strip { DeedId, Strip }
import ./tract { Tract }

// What one sale called for, how much of that was still unsold, and what each of its lots got.
pub data Sale {
  lots: List<DeedId>,
  paper_widths: List<Feet>,
  call: Span,
  available: Feet,
  shares: List<Feet>,
}

pub data Survey { sales: List<Sale>, strip: Strip }

// No deed holds ground that an earlier one calls for.
spec fn respects_seniority(strip: Strip, tract: Tract, sale_of: [SaleId]) -> Bool {
  every earlier in 0..sale_of.size, later in 0..sale_of.size, station: Feet {
    if sale_of[earlier] < sale_of[later] and tract.call(earlier).covers(station) {
      not strip.holds(later, station)
    }
  }
}

// Nor does it hold ground between an earlier subdivision's lots, which no one deed calls for.
spec fn respects_sales(strip: Strip, sales: [Sale], sale_of: [SaleId]) -> Bool {
  every earlier, sale in sales, later in 0..sale_of.size, station: Feet {
    if earlier < sale_of[later] and sale.call.covers(station) { not strip.holds(later, station) }
  }
}

// The lots hold all that was available, each in proportion to its width on paper.
spec fn is_shared_fairly(strip: Strip, sale: Sale) -> Bool {
  sale.shares.size == sale.lots.size
    and sale.paper_widths.size == sale.lots.size
    and sale.shares.sum() == sale.available
    and proration.keeps_own_shares(sale.shares, sale.available, sale.paper_widths)
    and proration.adjusts_from_the_west(sale.shares, sale.available, sale.paper_widths)
    and every index, lot in sale.lots {
      strip.hundredths_held(lot) == sale.shares[index].units
        and proration.is_fair(
          sale.shares[index],
          sale.available,
          sale.paper_widths[index],
          sale.paper_widths.sum(),
        )
    }
}

// All of one deed's ground is west of all of the other's.
spec fn lies_west_of(strip: Strip, one: DeedId, other: DeedId) -> Bool {
  every west: Feet, east: Feet {
    if strip.holds(one, west) and strip.holds(other, east) { west < east }
  }
}

// Satisfies the sales one at a time, from the earliest.
pub fn lay_out(tract: Tract, arrangement: Arrangement) -> Survey {
  require arrangement.sale_of.size == tract.deeds.size
  proved require arrangement.is_for(tract)
  claim result.strip.frontage == tract.measured
  claim respects_seniority(result.strip, tract, arrangement.sale_of)
  claim respects_sales(result.strip, result.sales, arrangement.sale_of)
  claim every sale in result.sales { is_shared_fairly(result.strip, sale) }
  claim result.sales.size == arrangement.sale_count
  claim every id, sale in result.sales { is_sale_of(sale, tract, arrangement.lots(id)) }

  // No ground that a sale calls for is left unsold, and nobody holds ground outside their call.
  claim every sale in result.sales, station: Feet {
    if sale.call.covers(station) { not result.strip.is_unsold(station) }
  }

  claim every deed, sale in arrangement.sale_of, station: Feet {
    if result.strip.holds(deed, station) { result.sales[sale].call.covers(station) }
  }

  // Only the tract's own deeds hold any ground.
  claim every deed: DeedId, station: Feet {
    if result.strip.holds(deed, station) { deed < tract.deeds.size }
  }

  // A subdivision's lots lie on the ground in the order that they have on paper.
  claim every one, sale in arrangement.sale_of, other, its_sale in arrangement.sale_of {
    if sale == its_sale and tract.paper_call(one).west < tract.paper_call(other).west {
      lies_west_of(result.strip, one, other)
    }
  }

  var strip = Strip.new(tract.measured), sales = List<Sale>()
  for next in 0..arrangement.sale_count {
    invariant sales.size == next and strip.frontage == tract.measured
    invariant every sale in sales { is_shared_fairly(strip, sale) }
    invariant every id, sale in sales { is_sale_of(sale, tract, arrangement.lots(id)) }

    // This is why seniority holds. A sale leaves none of its call unsold, and the next one can take
    // only unsold ground.
    invariant every sale in sales, station: Feet {
      if sale.call.covers(station) { not strip.is_unsold(station) }
    }

    invariant every deed, sale in arrangement.sale_of, station: Feet {
      if sale < next and tract.call(deed).covers(station) { not strip.is_unsold(station) }
    }

    // A deed holds nothing until its sale is made, and then only what that sale calls for.
    invariant every deed, sale in arrangement.sale_of, station: Feet {
      if strip.holds(deed, station) { sale < next and sales[sale].call.covers(station) }
    }

    invariant every deed, sale in arrangement.sale_of {
      if sale >= next { strip.hundredths_held(deed) == 0 }
    }

    sales.push(sell(edit strip, tract, arrangement.lots(next)))
  }

  Survey { sales, strip }
}

spec fn is_sale_of(sale: Sale, tract: Tract, lots: [DeedId]) -> Bool {
  sale.lots == lots
    and sale.call == tract.joint_call(sale.lots)
    and sale.paper_widths.size == sale.lots.size
    and every index, lot in sale.lots { sale.paper_widths[index] == tract.paper_width(lot) }
}

// Shares whatever is unsold within the lots' call among them. A lone deed's share is all of it.
fn sell(edit strip: Strip, tract: Tract, lots: [DeedId]) -> Sale {
  proved require every east in 0..lots.size, west in 0..east { lots[west] < lots[east] }
  proved require every lot in lots { strip.hundredths_held(lot) == 0 }
  proved require every lot in lots, station: Feet { not strip.holds(lot, station) }
  claim strip.frontage == old strip.frontage
  claim is_sale_of(result, tract, lots) and is_shared_fairly(strip, result)
  claim every lot in lots {
    result.call.west <= tract.call(lot).west and tract.call(lot).east <= result.call.east
  }

  claim every other: DeedId {
    if not lots.has(other) {
      strip.hundredths_held(other) == (old strip).hundredths_held(other)
    }
  }

  claim every station: Feet {
    if strip.is_unsold(station) {
      (old strip).is_unsold(station) and not result.call.covers(station)
    }
  }

  claim every deed: DeedId, station: Feet {
    if strip.holds(deed, station) and not (old strip).holds(deed, station) {
      lots.has(deed) and result.call.covers(station) and (old strip).is_unsold(station)
    }
  }

  claim every east in 0..lots.size, west in 0..east { lies_west_of(strip, lots[west], lots[east]) }

  call = tract.joint_call(lots)
  available = strip.width_unsold(call)
  paper_widths = lots.map(lot => tract.paper_width(lot))
  shares = proration.prorate(available, paper_widths)
  for index, lot in lots {
    invariant strip.hundredths_unsold(call) == shares[index..].sum().units
    invariant every at, each_lot in lots {
      strip.hundredths_held(each_lot) == if at < index { shares[at].units } else { 0 }
    }

    invariant every at in index..lots.size, station: Feet { not strip.holds(lots[at], station) }
    invariant every at in 0..index, held: Feet, left: Feet {
      if strip.holds(lots[at], held) and call.covers(left) and strip.is_unsold(left) { held < left }
    }

    invariant every east in 0..index, west in 0..east {
      lies_west_of(strip, lots[west], lots[east])
    }

    strip.grant(lot, call, shares[index])
  }

  Sale { lots, paper_widths, call, available, shares }
}
