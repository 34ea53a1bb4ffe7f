// Helpers that the tests of several modules share.
import ./arrangement { Arrangement, Move }

// Writes deed 0 as A and so on, with a word for each sale. In "C AB", deed 2 was sold first, and
// then deeds 0 and 1 together.
pub fn notation(arrangement: Arrangement) -> Text {
  sales = List.filled_by(arrangement.sale_count, sale => arrangement.lots(sale))
  sales.map(lots => lots.map(deed => "{Char(u8(65 + deed))}").join("")).join(" ")
}

// Returns each arrangement that some series of moves reaches from the start.
pub fn reachable(deed_count: Size) -> List<Arrangement> {
  var found: List<Arrangement> = [Arrangement.new(deed_count)]
  var seen = Set.of([found[0].sale_of]), visited = 0
  while visited < found.size {
    for move in Move.all {
      for deed in 0..deed_count {
        next = found[visited].after(move, deed) catch _ { continue }
        if seen.has(next.sale_of) { continue }
        seen.add(next.sale_of)
        found.push(next)
      }
    }

    visited += 1
  }

  found
}

// The inverse of `notation`.
pub fn arranged(sales: Str) -> Arrangement {
  candidates = reachable(sales.size - sales.count(" "))
  candidates.first_where(candidate => notation(candidate) == sales)
    else panic("can't reach {sales}")
}
