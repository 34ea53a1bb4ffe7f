// Lists every arrangement of a tract, so that vetting can try them all.
part of arrangement

// Returns every arrangement of this tract's deeds. There are up to 1,631 for six.
pub fn Arrangement.all(tract: Tract) -> List<Arrangement> {
  claim every listed in result { listed.is_for(tract) }
  claim every arrangement: Arrangement {
    if arrangement.is_for(tract) { result.has(arrangement) }
  }

  paper_calls = Arrangement.new(tract).paper_calls
  prove every arrangement: Arrangement {
    if arrangement.is_for(tract) {
      arrangement.paper_calls == paper_calls and arrangement.sale_count <= paper_calls.size
    }
  } by {
    has_no_more_sales_than_deeds(arrangement)
  }

  var all = List<Arrangement>()
  for sale_count in 0..paper_calls.size + 1 {
    candidates = assignments(paper_calls.size, sale_count)
    for at, sale_of in candidates {
      invariant every done: Arrangement {
        if done.paper_calls == paper_calls
            and (done.sale_count < sale_count
              or (done.sale_count == sale_count and candidates[..at].has(done.sale_of))) {
          all.has(done)
        }
      }

      if is_arrangement(paper_calls, sale_of, sale_count) {
        all.push(Arrangement { sale_of, sale_count, paper_calls })
      }
    }
  }

  all
}

proof fn has_no_more_sales_than_deeds(arrangement: Arrangement) {
  claim arrangement.sale_count <= arrangement.sale_of.size

  pigeonhole(range_list(0, arrangement.sale_count), sale => sale, arrangement.sale_of)
}

// Returns every way to put each deed in one of the sales.
fn assignments(deed_count: Size, sale_count: Size) -> List<List<SaleId>> {
  claim every sale_of in result { is_assignment(sale_of, deed_count, sale_count) }
  claim every sale_of: List<SaleId> {
    if is_assignment(sale_of, deed_count, sale_count) { result.has(sale_of) }
  }

  if deed_count == 0 { return [[]] }

  last = deed_count - 1
  shorter = assignments(last, sale_count)
  var all = List<List<SaleId>>()
  for at, others in shorter {
    invariant every done: List<SaleId> {
      if done.size == deed_count and done[last] < sale_count and shorter[..at].has(done[..last]) {
        all.has(done)
      }
    }

    longer: List<List<SaleId>> = List.filled_by(sale_count, sale => others + [sale])
    prove every next: List<SaleId> {
      if next.size == deed_count and next[last] < sale_count and next[..last] == others {
        longer[next[last]] == next
      }
    }

    all += longer
  }

  prove every sale_of: List<SaleId> {
    if is_assignment(sale_of, deed_count, sale_count) {
      is_assignment(sale_of[..last], last, sale_count) and shorter.has(sale_of[..last])
    }
  }

  all
}

spec fn is_assignment(sale_of: [SaleId], deed_count: Int, sale_count: Int) -> Bool {
  sale_of.size == deed_count and every sale in sale_of { sale < sale_count }
}

spec fn are_listed_in_order(paper_calls: [Span]) -> Bool {
  (every call in paper_calls { call.west < call.east })
    and every east in 0..paper_calls.size, west in 0..east {
      paper_calls[west].west <= paper_calls[east].west
    }
}

// No sale is empty, and each subdivision is a run of neighbors that are free to nest.
fn is_arrangement(paper_calls: [Span], sale_of: [SaleId], sale_count: Size) -> Bool {
  proved require paper_calls.size == sale_of.size and are_listed_in_order(paper_calls)
  claim result
    == ((every sale in 0..sale_count { sale_of.has(sale) })
      and has_no_paper_gaps(paper_calls, sale_of)
      and sells_inner_deeds_alone(paper_calls, sale_of))

  // With no gap, the hundredth just west of a later lot is in one that's listed before it.
  prove every east in 0..paper_calls.size, west in 0..east {
    if has_no_paper_gaps(paper_calls, sale_of) and sale_of[west] == sale_of[east] {
      paper_calls[west].west == paper_calls[east].west
        or describes(paper_calls, sale_of, sale_of[east], paper_calls[east].west - 0.01)
    }
  }

  prove every east in 0..paper_calls.size, west in 0..east {
    if has_no_paper_gaps(paper_calls, sale_of) and sale_of[west] == sale_of[east] {
      continues_run(paper_calls, sale_of, east)
    }
  }

  (every sale in 0..sale_count { sale_of.has(sale) })
    and every east in 0..paper_calls.size, west in 0..east {
      sale_of[west] != sale_of[east]
        or (continues_run(paper_calls, sale_of, east)
          and enclosing_deed(paper_calls, west) is none
          and enclosing_deed(paper_calls, east) is none)
    }
}

// The deed touches a lot of its own sale that's listed before it.
fn continues_run(paper_calls: [Span], sale_of: [SaleId], deed: DeedId) -> Bool {
  require deed < paper_calls.size and paper_calls.size == sale_of.size

  any lot in 0..deed {
    sale_of[lot] == sale_of[deed] and paper_calls[lot].touches(paper_calls[deed])
  }
}
