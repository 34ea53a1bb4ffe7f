// The player's account of the sales: which deeds were made together, and in what order.
import ./strip { DeedId }

// A sale's position in time, where 0 is the earliest.
pub type SaleId = Size

// A sale is one deed, or a subdivision of several. Each deed names its sale, so no move can lose a
// deed or use one twice.
pub type Arrangement { pub readonly sale_of: List<SaleId>, pub readonly sale_count: Size }
  claim every sale in @sale_of { sale < @sale_count }
  claim every sale in 0..@sale_count { @sale_of.has(sale) }

pub table Refusal | message: Str {
  already_first   | "That sale is already the earliest."
  already_last    | "That sale is already the latest."
  nothing_above   | "There's no sale above to nest with. Select the one below, and nest that."
  already_alone   | "That deed isn't in a subdivision."
}

// Returns the arrangement in which the deeds were sold one at a time, from west to east.
pub fn Arrangement.new(deed_count: Size) -> Arrangement {
  claim result.sale_of.size == deed_count

  Arrangement { sale_of: List.filled_by(deed_count, deed => deed), sale_count: deed_count }
}

// Returns a sale's deeds, from west to east.
pub fn Arrangement.lots(self, sale: SaleId) -> List<DeedId> {
  claim every deed: DeedId {
    result.has(deed) == (deed < @sale_of.size and @sale_of[deed] == sale)
  }

  claim every east in 0..result.size, west in 0..east { result[west] < result[east] }

  var lots = List<DeedId>()
  for deed in 0..@sale_of.size {
    if @sale_of[deed] == sale { lots.push(deed) }
  }

  lots
}

// Returns all of the deeds, with the earliest sale's first.
pub fn Arrangement.deeds_in_order(self) -> List<DeedId> {
  var deeds = List<DeedId>()
  for sale in 0..@sale_count { deeds += @lots(sale) }
  deeds
}

pub type Move =
  | earlier   // swap the deed's whole sale with the one before it
  | later     // or with the one after it
  | nest      // make one subdivision of the deed's sale and the one before it
  | take_out  // make the deed a sale of its own, just after its subdivision

pub fn Arrangement.after(self, move: Move, deed: DeedId) -> Arrangement {
  claim if succeeds { result.sale_of.size == @sale_of.size }

  sale = @sale_of[deed]
  match move {
    :earlier if sale == 0 => fail Refusal.already_first
    :earlier => @swapped(sale - 1, sale)
    :later if sale + 1 == @sale_count => fail Refusal.already_last
    :later => @swapped(sale, sale + 1)
    :nest if sale == 0 => fail Refusal.nothing_above
    :nest => @merged_with_previous(sale)
    :take_out if @lots(sale).size == 1 => fail Refusal.already_alone
    :take_out => @separated(deed)
  }
}

fn Arrangement.swapped(self, first: SaleId, second: SaleId) -> Arrangement {
  require first < second < @sale_count

  sale_of =
    @sale_of.map(sale => if sale == first { second } else if sale == second { first } else { sale })
  Arrangement { sale_of, sale_count: @sale_count }
}

fn Arrangement.merged_with_previous(self, merged: SaleId) -> Arrangement {
  require 0 < merged < @sale_count

  sale_of: List<SaleId> = @sale_of.map(sale => if sale >= merged { sale - 1 } else { sale })
  prove every sale in 0..@sale_count - 1 { sale_of.has(sale) } by {
    prove @sale_of.has(sale) and @sale_of.has(sale + 1)
  }

  Arrangement { sale_of, sale_count: @sale_count - 1 }
}

fn Arrangement.separated(self, deed: DeedId) -> Arrangement {
  require deed < @sale_of.size
  require any other in 0..@sale_of.size { other != deed and @sale_of[other] == @sale_of[deed] }

  subdivision = @sale_of[deed]
  var sale_of: List<SaleId> = @sale_of.map(sale => if sale > subdivision { sale + 1 } else { sale })
  sale_of[deed] = subdivision + 1
  prove every sale in 0..@sale_count + 1 { sale_of.has(sale) } by {
    prove @sale_of.has(if sale > subdivision { sale - 1 } else { sale })
  }

  Arrangement { sale_of, sale_count: @sale_count + 1 }
}
