// The player's account of the sales: which deeds were made together, and in what order.
import ./ground { Feet, Span }
import ./strip { DeedId }
import ./tract { Tract }

// A sale's position in time, where 0 is the earliest.
pub type SaleId = Size

// A sale is one deed, or a subdivision of several. Each deed names its sale, so no move can lose a
// deed or use one twice.
pub type Arrangement {
  pub readonly sale_of: List<SaleId>,
  pub readonly sale_count: Size,
  calls: List<Span>,  // where each deed lies on the paper frontage
}
  claim @calls.size == @sale_of.size
  claim every call in @calls { call.west < call.east }
  claim every east in 0..@calls.size, west in 0..east { @calls[west].west <= @calls[east].west }
  claim every sale in @sale_of { sale < @sale_count }
  claim every sale in 0..@sale_count { @sale_of.has(sale) }
  // Every subdivision is an unbroken run of neighbors.
  claim has_no_paper_gaps(@calls, @sale_of)
  claim sells_inner_deeds_alone(@calls, @sale_of)

// The arrangement's copy of the paper calls is this tract's.
pub spec fn Arrangement.is_for(self, tract: Tract) -> Bool {
  @calls.size == tract.deeds.size and every deed, call in @calls { call == tract.paper_call(deed) }
}

// On paper, all of the ground between a sale's outermost lines is in one of its deeds.
spec fn has_no_paper_gaps(calls: [Span], sale_of: [SaleId]) -> Bool {
  require calls.size == sale_of.size

  every west in 0..calls.size, east in 0..calls.size, station: Feet {
    if sale_of[west] == sale_of[east] and calls[west].west <= station < calls[east].east {
      describes(calls, sale_of, sale_of[west], station)
    }
  }
}

spec fn describes(calls: [Span], sale_of: [SaleId], sale: Int, station: Feet) -> Bool {
  require calls.size == sale_of.size

  any lot, call in calls { sale_of[lot] == sale and call.covers(station) }
}

spec fn sells_inner_deeds_alone(calls: [Span], sale_of: [SaleId]) -> Bool {
  require calls.size == sale_of.size

  every deed in 0..calls.size, other in 0..calls.size {
    if other != deed and sale_of[other] == sale_of[deed] { not is_inner(calls, deed) }
  }
}

// The deed lies wholly inside another.
spec fn is_inner(calls: [Span], deed: Int) -> Bool {
  require 0 <= deed < calls.size

  any outer, call in calls {
    outer != deed and call.west <= calls[deed].west and calls[deed].east <= call.east
  }
}

spec fn lies_west_of(one: Span, other: Span) -> Bool {
  one.west < other.west and one.east < other.east
}

// The two meet at a line or overlap in part.
spec fn are_neighbors(one: Span, other: Span) -> Bool {
  one.west < other.west <= one.east < other.east or other.west < one.west <= other.east < one.east
}

pub type Refusal =
  | already_first
  | already_last
  | nothing_above
  | not_neighbors
  | lies_inside(inner: DeedId, outer: DeedId)
  | already_alone

pub fn Refusal.message(self, tract: Tract) -> Text {
  match self {
    :already_first => "That sale is already the earliest."
    :already_last => "That sale is already the latest."
    :nothing_above => "There's no sale above to nest with. Select the one below, and nest that."
    :not_neighbors => "Only neighbors along the road can be nested. Move this sale below one."
    :lies_inside(inner, outer) => "{tract.deeds[inner].buyer}'s deed lies wholly inside "
      + "{tract.deeds[outer].buyer}'s, so it's always sold alone."
    :already_alone => "That deed isn't in a subdivision."
  }
}

// Returns the arrangement in which the deeds were sold one at a time, from west to east.
pub fn Arrangement.new(tract: Tract) -> Arrangement {
  claim result.is_for(tract)
  claim every deed, sale in result.sale_of { sale == deed }

  count = tract.deeds.size
  Arrangement {
    sale_of: List.filled_by(count, deed => deed),
    sale_count: count,
    calls: List.filled_by(count, deed => tract.paper_call(deed)),
  }
}

// Returns a sale's deeds, from west to east.
pub fn Arrangement.lots(self, sale: SaleId) -> List<DeedId> {
  claim every deed: DeedId {
    result.has(deed) == (deed < @sale_of.size and @sale_of[deed] == sale)
  }

  claim every east in 0..result.size, west in 0..east { result[west] < result[east] }

  // The list's order is the order on paper, for both of a lot's lines.
  claim every east in 0..result.size, west in 0..east {
    lies_west_of(@calls[result[west]], @calls[result[east]])
  }

  var lots = List<DeedId>()
  for deed in 0..@sale_of.size {
    if @sale_of[deed] == sale { lots.push(deed) }
  }

  lots
}

// Returns all of the deeds, with the earliest sale's first.
pub fn Arrangement.deeds_in_order(self) -> List<DeedId> {
  var deeds = List<DeedId>()
  for sale in 0..@sale_count { deeds += @lots(sale) }
  deeds
}

pub type Move =
  | earlier  // swap the deed's whole sale with the one before it
  | later    // or with the one after it
  | nest     // make one subdivision of the deed's sale and the one before it
  | split    // cut the deed's subdivision in two, west of the deed if there's a lot there

pub fn Arrangement.after(self, move: Move, deed: DeedId) -> Arrangement {
  claim if succeeds {
    result.sale_of.size == @sale_of.size and result.calls == @calls
  }

  // Neighbors can always be nested, unless one has to be sold alone, and nothing else can.
  claim if move is :nest {
    succeeds == any lot in 0..@calls.size, above in 0..@calls.size {
      @sale_of[lot] == @sale_of[deed]
        and @sale_of[above] == @sale_of[deed] - 1
        and are_neighbors(@calls[lot], @calls[above])
        and not is_inner(@calls, lot)
        and not is_inner(@calls, above)
    }
  }

  claim if move is :nest and succeeds {
    every lot, its_sale in @sale_of {
      (result.sale_of[lot] == result.sale_of[deed])
        == (@sale_of[deed] - 1 <= its_sale <= @sale_of[deed])
    }
  }

  // Any subdivision can be split.
  claim if move is :split {
    succeeds == any lot, its_sale in @sale_of { lot != deed and its_sale == @sale_of[deed] }
  }

  claim if move is :split and succeeds { result.sale_count == @sale_count + 1 }

  sale = @sale_of[deed]
  match move {
    :earlier if sale == 0 => fail Refusal.already_first
    :earlier => @swapped(sale - 1, sale)
    :later if sale + 1 == @sale_count => fail Refusal.already_last
    :later => @swapped(sale, sale + 1)
    :nest => @merged_with_previous(sale)
    :split => @split_beside(deed)
  }
}

// Fails if this is the sale of a deed that lies wholly inside another.
fn Arrangement.refuse_inner_deed(self, sale: SaleId) {
  claim fails == any deed, its_sale in @sale_of { its_sale == sale and is_inner(@calls, deed) }

  for inner in @lots(sale) {
    for outer, call in @calls {
      if outer != inner and call.encloses(@calls[inner]) { fail Refusal.lies_inside(inner, outer) }
    }
  }
}

fn Arrangement.adjoins_previous(self, sale: SaleId) -> Bool {
  any lot in 0..@calls.size, above in 0..@calls.size {
    @sale_of[lot] == sale and @sale_of[above] == sale - 1 and @calls[lot].touches(@calls[above])
  }
}

fn Arrangement.swapped(self, first: SaleId, second: SaleId) -> Arrangement {
  require first < second < @sale_count

  sale_of =
    @sale_of.map(sale => if sale == first { second } else if sale == second { first } else { sale })
  Arrangement { ..self, sale_of }
}

fn Arrangement.merged_with_previous(self, merged: SaleId) -> Arrangement {
  require merged < @sale_count

  @refuse_inner_deed(merged)
  if merged == 0 { fail Refusal.nothing_above }
  @refuse_inner_deed(merged - 1)
  if not @adjoins_previous(merged) { fail Refusal.not_neighbors }

  sale_of: List<SaleId> = @sale_of.map(sale => if sale >= merged { sale - 1 } else { sale })
  prove every sale in 0..@sale_count - 1 { sale_of.has(sale) }

  // Each sale keeps all of its ground, and there's none between the two that merge.
  prove every lot in 0..@calls.size, station: Feet {
    if describes(@calls, @sale_of, @sale_of[lot], station) {
      describes(@calls, sale_of, sale_of[lot], station)
    }
  }

  prove every west in 0..@calls.size, east in 0..@calls.size, station: Feet {
    if sale_of[west] == sale_of[east] and @calls[west].west <= station < @calls[east].east {
      describes(@calls, @sale_of, @sale_of[west], station)
        or describes(@calls, @sale_of, @sale_of[east], station)
    }
  }

  Arrangement { ..self, sale_of, sale_count: @sale_count - 1 }
}

// The east part becomes a sale of its own, which comes just after the rest of the subdivision.
fn Arrangement.split_beside(self, deed: DeedId) -> Arrangement {
  subdivision = @sale_of[deed]
  lots = @lots(subdivision)
  if lots.all(lot => lot == deed) { fail Refusal.already_alone }

  // The east part has the lots that begin at the cut or beyond it.
  line = @calls[deed].west
  cut = if lots.any(lot => @calls[lot].west < line) { line } else { line + 0.01 }
  sale_of: List<SaleId> = List.filled_by(@sale_of.size, lot => {
    (sale, is_east) = (@sale_of[lot], @calls[lot].west >= cut)
    if sale > subdivision or (sale == subdivision and is_east) { sale + 1 } else { sale }
  })

  prove sale_of.has(subdivision) and sale_of.has(subdivision + 1)
  prove every sale in 0..@sale_count + 1 { sale_of.has(sale) }

  Arrangement { ..self, sale_of, sale_count: @sale_count + 1 }
}
