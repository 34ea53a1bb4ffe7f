// The player's account of the sales: which deeds were made together, and in what order.
part listing

import ./ground { Feet, Span }
import ./strip { DeedId }
import ./tract { Tract }

// A sale's position in time, where 0 is the earliest.
pub type SaleId = Size

// A sale is one deed, or a subdivision of several. Each deed names its sale, so no move can lose a
// deed or use one twice.
pub type Arrangement {
  pub readonly sale_of: List<SaleId>,
  pub readonly sale_count: Size,
  paper_calls: List<Span>,  // where each deed lies on the paper frontage
}
  claim @paper_calls.size == @sale_of.size
  claim every call in @paper_calls { call.west < call.east }
  claim every east in 0..@paper_calls.size, west in 0..east {
    @paper_calls[west].west <= @paper_calls[east].west
  }
  claim every sale in @sale_of { sale < @sale_count }
  claim every sale in 0..@sale_count { @sale_of.has(sale) }
  // Every subdivision is an unbroken run of neighbors.
  claim has_no_paper_gaps(@paper_calls, @sale_of)
  claim sells_inner_deeds_alone(@paper_calls, @sale_of)

// The arrangement's copy of the paper calls is this tract's.
pub spec fn Arrangement.is_for(self, tract: Tract) -> Bool {
  @paper_calls.size == tract.deeds.size
    and every deed, call in @paper_calls { call == tract.paper_call(deed) }
}

// On paper, all of the ground between a sale's outermost lines is in one of its deeds.
spec fn has_no_paper_gaps(paper_calls: [Span], sale_of: [SaleId]) -> Bool {
  require paper_calls.size == sale_of.size

  every west in 0..paper_calls.size, east in 0..paper_calls.size, station: Feet {
    if sale_of[west] == sale_of[east]
        and paper_calls[west].west <= station < paper_calls[east].east {
      describes(paper_calls, sale_of, sale_of[west], station)
    }
  }
}

spec fn describes(paper_calls: [Span], sale_of: [SaleId], sale: Int, station: Feet) -> Bool {
  require paper_calls.size == sale_of.size

  any lot, call in paper_calls { sale_of[lot] == sale and call.covers(station) }
}

spec fn sells_inner_deeds_alone(paper_calls: [Span], sale_of: [SaleId]) -> Bool {
  require paper_calls.size == sale_of.size

  every deed in 0..paper_calls.size, other in 0..paper_calls.size {
    if other != deed and sale_of[other] == sale_of[deed] { not is_inner(paper_calls, deed) }
  }
}

// The deed lies wholly inside another.
spec fn is_inner(paper_calls: [Span], deed: Int) -> Bool {
  require 0 <= deed < paper_calls.size

  any outer, call in paper_calls {
    outer != deed and call.west <= paper_calls[deed].west and paper_calls[deed].east <= call.east
  }
}

// Returns the first other deed that this one lies wholly inside.
fn enclosing_deed(paper_calls: [Span], deed: DeedId) -> DeedId? {
  require deed < paper_calls.size
  claim (result is not none) == is_inner(paper_calls, deed)

  for outer, call in paper_calls {
    if outer != deed and call.encloses(paper_calls[deed]) { return outer }
  }

  none
}

// The two may still overlap.
spec fn begins_and_ends_west_of(one: Span, other: Span) -> Bool {
  one.west < other.west and one.east < other.east
}

// The two meet at a line or overlap in part.
spec fn are_neighbors(one: Span, other: Span) -> Bool {
  one.west < other.west <= one.east < other.east or other.west < one.west <= other.east < one.east
}

pub type Refusal =
  | already_first
  | already_last
  | nothing_above(can_nest_below: Bool)
  | not_neighbors
  | lies_inside(inner: DeedId, outer: DeedId)
  | already_alone

pub fn Refusal.message(self, tract: Tract) -> Text {
  match self {
    :already_first => "That sale is already the earliest."
    :already_last => "That sale is already the latest."
    :nothing_above(can_nest_below) => "There's no sale above to nest with."
      + if can_nest_below { " Select the one below, and nest that." } else { "" }
    :not_neighbors => "Only neighbors along the road can be nested. Move this sale below one."
    :lies_inside(inner, outer) => "{tract.deeds[inner].buyer}'s deed lies wholly inside "
      + "{tract.deeds[outer].buyer}'s, so it's always sold alone."
    :already_alone => "That deed isn't in a subdivision."
  }
}

// Returns the arrangement in which the deeds were sold one at a time, from west to east.
pub fn Arrangement.new(tract: Tract) -> Arrangement {
  claim result.is_for(tract)
  claim every deed, sale in result.sale_of { sale == deed }

  count = tract.deeds.size
  var paper_calls = List<Span>()
  for deed in 0..count { paper_calls.push(tract.paper_call(deed)) }
  Arrangement { sale_of: List.filled_by(count, deed => deed), sale_count: count, paper_calls }
}

// Returns a sale's deeds, from west to east.
pub fn Arrangement.lots(self, sale: SaleId) -> List<DeedId> {
  claim every deed: DeedId {
    result.has(deed) == (deed < @sale_of.size and @sale_of[deed] == sale)
  }

  claim every east in 0..result.size, west in 0..east { result[west] < result[east] }

  // The list's order is the order on paper, for both of a lot's lines.
  claim every east in 0..result.size, west in 0..east {
    begins_and_ends_west_of(@paper_calls[result[west]], @paper_calls[result[east]])
  }

  var lots = List<DeedId>()
  for deed in 0..@sale_of.size {
    if @sale_of[deed] == sale { lots.push(deed) }
  }

  lots
}

// Returns all of the deeds, with the earliest sale's first.
pub fn Arrangement.deeds_in_order(self) -> List<DeedId> {
  var deeds = List<DeedId>()
  for sale in 0..@sale_count { deeds += @lots(sale) }
  deeds
}

// Counts the sales that have more than one lot.
pub fn Arrangement.subdivision_count(self) -> Size {
  List.filled_by(@sale_count, sale => @lots(sale).size).count(lots => lots > 1)
}

pub type Move =
  | earlier  // swap the deed's whole sale with the one before it
  | later    // or with the one after it
  | nest     // make one subdivision of the deed's sale and the one before it
  | split    // cut the deed's subdivision in two, west of the deed if there's a lot there

spec fn Move.acts_on(self, sale: Int, selected: Int) -> Bool {
  match self {
    :earlier | :nest => selected - 1 <= sale <= selected
    :later => selected <= sale <= selected + 1
    :split => sale == selected
  }
}

// This sale and the one above it have a pair of neighbors, and neither has to be sold alone.
spec fn Arrangement.can_nest(self, sale: Int) -> Bool {
  any lot in 0..@paper_calls.size, above in 0..@paper_calls.size {
    @sale_of[lot] == sale
      and @sale_of[above] == sale - 1
      and are_neighbors(@paper_calls[lot], @paper_calls[above])
      and not is_inner(@paper_calls, lot)
      and not is_inner(@paper_calls, above)
  }
}

// The reason belongs to this move, and what it tells the player is so.
spec fn Arrangement.is_true_reason(self, reason: Refusal, move: Move, selected: Int) -> Bool {
  match reason {
    :already_first => move is :earlier
    :already_last => move is :later
    :already_alone => move is :split
    :nothing_above(can_nest_below) =>
      move is :nest and selected == 0 and can_nest_below == @can_nest(1)
    :not_neighbors => move is :nest and selected > 0 and every deed, sale in @sale_of {
      if move.acts_on(sale, selected) { not is_inner(@paper_calls, deed) }
    }
    :lies_inside(inner, outer) => move is :nest
      and inner != outer
      and max(inner, outer) < @paper_calls.size
      and move.acts_on(@sale_of[inner], selected)
      and @paper_calls[outer].west <= @paper_calls[inner].west
      and @paper_calls[inner].east <= @paper_calls[outer].east
  }
}

// On paper, this lot lies east of the cut that a split at `deed` makes. That's the deed's west
// line, or its east line if it's the westernmost lot of its subdivision.
spec fn Arrangement.is_east_of_cut(self, lot: Int, deed: Int) -> Bool {
  require 0 <= lot < @paper_calls.size and 0 <= deed < @paper_calls.size

  if lot != deed {
    return begins_and_ends_west_of(@paper_calls[deed], @paper_calls[lot])
  }

  any other, call in @paper_calls {
    @sale_of[other] == @sale_of[deed] and begins_and_ends_west_of(call, @paper_calls[deed])
  }
}

// The two sales have changed places, each with all of its lots, and no other deed has moved.
spec fn is_exchange(before: [SaleId], after: [SaleId], one: Int, other: Int) -> Bool {
  after.size == before.size and every deed, sale in before {
    after[deed] == if sale == one or sale == other { one + other - sale } else { sale }
  }
}

pub fn Arrangement.after(self, move: Move, deed: DeedId) -> Arrangement {
  claim if succeeds {
    result.sale_of.size == @sale_of.size and result.paper_calls == @paper_calls
  }

  // A sale can always change places with the one before or after it, if there is one.
  claim if move is :earlier {
    succeeds == any sale in @sale_of { sale < @sale_of[deed] }
  }

  claim if move is :later {
    succeeds == any sale in @sale_of { sale > @sale_of[deed] }
  }

  claim if move is :earlier and succeeds {
    is_exchange(@sale_of, result.sale_of, @sale_of[deed], @sale_of[deed] - 1)
  }

  claim if move is :later and succeeds {
    is_exchange(@sale_of, result.sale_of, @sale_of[deed], @sale_of[deed] + 1)
  }

  // Neighbors can always be nested, unless one has to be sold alone, and nothing else can.
  claim if move is :nest { succeeds == @can_nest(@sale_of[deed]) }

  claim if move is :nest and succeeds {
    every lot, its_sale in @sale_of {
      (result.sale_of[lot] == result.sale_of[deed])
        == (@sale_of[deed] - 1 <= its_sale <= @sale_of[deed])
    }
  }

  // Any subdivision can be split.
  claim if move is :split {
    succeeds == any lot, its_sale in @sale_of { lot != deed and its_sale == @sale_of[deed] }
  }

  claim if move is :split and succeeds { result.sale_count == @sale_count + 1 }

  // The lots west of the cut keep the subdivision's place, and the rest are the very next sale.
  claim if move is :split and succeeds {
    every lot, its_sale in @sale_of {
      if its_sale == @sale_of[deed] {
        result.sale_of[lot] == if @is_east_of_cut(lot, deed) { its_sale + 1 } else { its_sale }
      }
    }
  }

  // No move parts, joins or reorders two deeds, unless it acts on the sales of both.
  claim if succeeds {
    every one, first in @sale_of, other, second in @sale_of {
      if not (move.acts_on(first, @sale_of[deed]) and move.acts_on(second, @sale_of[deed])) {
        (result.sale_of[one] < result.sale_of[other]) == (first < second)
      }
    }
  }

  claim if fails Refusal(reason) { @is_true_reason(reason, move, @sale_of[deed]) }

  sale = @sale_of[deed]
  match move {
    :earlier if sale == 0 => fail Refusal.already_first
    :earlier => @swapped(sale - 1, sale)
    :later if sale + 1 == @sale_count => fail Refusal.already_last
    :later => @swapped(sale, sale + 1)
    :nest => @merged_with_previous(sale)
    :split => @split_beside(deed)
  }
}

spec fn Arrangement.has_inner_deed(self, sale: Int) -> Bool {
  any deed, its_sale in @sale_of { its_sale == sale and is_inner(@paper_calls, deed) }
}

// Returns why this sale can't be nested, if its deed lies wholly inside another.
fn Arrangement.inner_deed_refusal(self, sale: SaleId) -> Refusal? {
  claim (result is not none) == @has_inner_deed(sale)

  for inner, its_sale in @sale_of {
    if its_sale == sale and enclosing_deed(@paper_calls, inner) is some(outer) {
      return :lies_inside(inner, outer)
    }
  }

  none
}

fn Arrangement.adjoins_previous(self, sale: SaleId) -> Bool {
  any lot in 0..@paper_calls.size, above in 0..@paper_calls.size {
    @sale_of[lot] == sale
      and @sale_of[above] == sale - 1
      and @paper_calls[lot].touches(@paper_calls[above])
  }
}

// Returns whether this sale adjoins the one above, and doesn't have to be sold alone.
fn Arrangement.is_free_to_nest(self, sale: SaleId) -> Bool {
  claim if not @has_inner_deed(sale - 1) { result == @can_nest(sale) }

  @inner_deed_refusal(sale) is none and @adjoins_previous(sale)
}

fn Arrangement.swapped(self, first: SaleId, second: SaleId) -> Arrangement {
  require first < second < @sale_count

  sale_of =
    @sale_of.map(sale => if sale == first { second } else if sale == second { first } else { sale })
  Arrangement { ..copy self, sale_of }
}

fn Arrangement.merged_with_previous(self, merged: SaleId) -> Arrangement {
  require merged < @sale_count

  if @inner_deed_refusal(merged) is some(refusal) { fail refusal }
  if merged == 0 { fail Refusal.nothing_above(@is_free_to_nest(1)) }
  if @inner_deed_refusal(merged - 1) is some(refusal) { fail refusal }
  if not @adjoins_previous(merged) { fail Refusal.not_neighbors }

  sale_of: List<SaleId> = @sale_of.map(sale => if sale >= merged { sale - 1 } else { sale })
  prove every sale in 0..@sale_count - 1 { sale_of.has(sale) }

  // Each sale keeps all of its ground, and there's none between the two that merge.
  prove every lot in 0..@paper_calls.size, station: Feet {
    if describes(@paper_calls, @sale_of, @sale_of[lot], station) {
      describes(@paper_calls, sale_of, sale_of[lot], station)
    }
  }

  prove every west in 0..@paper_calls.size, east in 0..@paper_calls.size, station: Feet {
    if sale_of[west] == sale_of[east]
        and @paper_calls[west].west <= station < @paper_calls[east].east {
      describes(@paper_calls, @sale_of, @sale_of[west], station)
        or describes(@paper_calls, @sale_of, @sale_of[east], station)
    }
  }

  Arrangement { ..copy self, sale_of, sale_count: @sale_count - 1 }
}

// The east part becomes a sale of its own, which comes just after the rest of the subdivision.
fn Arrangement.split_beside(self, deed: DeedId) -> Arrangement {
  subdivision = @sale_of[deed]
  lots = @lots(subdivision)
  if lots.all(lot => lot == deed) { fail Refusal.already_alone }

  // The east part has the lots that begin at the cut or beyond it. A cut at the westernmost lot's
  // own line would leave nothing to its west, so that one goes a hundredth further. No other lot
  // begins on the same line, or one of the two would lie wholly inside the other.
  line = @paper_calls[deed].west
  cut = if lots.any(lot => @paper_calls[lot].west < line) { line } else { line + 0.01 }
  sale_of: List<SaleId> = List.filled_by(@sale_of.size, lot => {
    (sale, is_east) = (@sale_of[lot], @paper_calls[lot].west >= cut)
    if sale > subdivision or (sale == subdivision and is_east) { sale + 1 } else { sale }
  })

  prove sale_of.has(subdivision) and sale_of.has(subdivision + 1)
  prove every sale in 0..@sale_count + 1 { sale_of.has(sale) }

  Arrangement { ..copy self, sale_of, sale_count: @sale_count + 1 }
}
