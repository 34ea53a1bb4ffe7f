// Helpers that the tests of several modules share.
import ./arrangement { Arrangement, Move }
import ./attempt { Action }
import ./catalog { Number }
import ./exercise { Exercise, Marker }
import ./ground { Feet, Station }
import ./strip { Parcel }
import ./survey
import ./tract { Deed, Description, Tract }

pub const all_numbers: List<Number> = [1, 100, 200, 300].flat_map(first => catalog.series_of(first))

// For the tests that take too long on all of them. slow/all-tracts.sh runs those on the rest, by
// rewriting this definition in a copy of the project. So keep it on one line, and change the script
// if you rename or move this or `all_numbers`.
pub const sampled_numbers: List<Number> = all_numbers[..10] + [100, 199, 200, 299, 300, 399]

// Runs the calling test once for each of these exercises and practice tracts.
pub fn each_of(numbers: [Number]) -> Exercise {
  catalog.exercise_for(numbers[each(0..numbers.size)])
}

pub fn tract_of(on_paper: Feet, measured: Feet, descriptions: [Description]) -> Tract {
  Tract {
    on_paper,
    measured,
    deeds: descriptions.map(description => Deed { buyer: "", description }),
  }
}

pub fn markers_at(stations: [Station]) -> List<Marker> {
  stations.map(station => Marker { name: "Stake", station })
}

fn letter(deed: Size) -> Text { "{Char(u8(65 + deed))}" }

// Writes deed 0 as A and so on, with a word for each sale. In "C AB", deed 2 was sold first, and
// then deeds 0 and 1 together.
pub fn notation(arrangement: Arrangement) -> Text {
  sales = List.filled_by(arrangement.sale_count, sale => arrangement.lots(sale))
  sales.map(lots => lots.map(letter).join("")).join(" ")
}

// Returns each arrangement that some series of moves reaches from the start.
pub fn reachable(tract: Tract) -> List<Arrangement> {
  var found: List<Arrangement> = [Arrangement.new(tract)]
  var seen = Set.of([found[0].sale_of]), visited = 0
  while visited < found.size {
    for move in Move.all {
      for deed in 0..tract.deeds.size {
        next = found[visited].after(move, deed) catch _ { continue }
        if seen.has(next.sale_of) { continue }
        seen.add(next.sale_of)
        found.push(next)
      }
    }

    visited += 1
  }

  found
}

// The inverse of `notation`.
pub fn arranged(tract: Tract, sales: Str) -> Arrangement {
  reachable(tract).first_where(candidate => notation(candidate) == sales)
    else panic("can't reach {sales}")
}

// Finds the solutions by making moves. It checks vetting, so it mustn't use vetting's own search.
pub fn solutions_of(exercise: Exercise) -> List<Arrangement> {
  reachable(exercise.tract).filter(arrangement => exercise.is_solved_by(arrangement))
}

// Returns the parcels from west to east.
pub fn parcels_of(tract: Tract, arrangement: Arrangement) -> List<Parcel> {
  survey.lay_out(tract, arrangement).strip.parcels.sorted_by(parcel => parcel.span.west)
}

// Reads a practice tract's third hint, and returns its sales as `notation` would write them.
pub fn spelled_out(exercise: Exercise) -> Text {
  sales = exercise.hints[2].split_text("then").map(sale => {
    words = sale.words().map(word => word.trim_chars(ascii_set(",;.")))
    lots = words.filter_map(word => exercise.tract.deeds.find_where(deed => deed.buyer == word))
    lots.map(letter).join("")
  })

  sales.join(" ")
}

// Returns the actions that arrange a fresh tract as its third hint says. They bring each deed up to
// its row in turn, and nest it there if it isn't the first of its sale.
pub fn actions_from_hint(exercise: Exercise) -> List<Action> {
  var waiting = "ABCDEF"[..exercise.tract.deeds.size].char_list(), actions = List<Action>()
  for sale in spelled_out(exercise).words() {
    for index, lot in sale.char_list() {
      rows = waiting.find(lot) else panic("the hint names each buyer once")
      waiting.remove(rows)
      actions.grow_by(rows, :select_next)
      actions.grow_by(rows, :move(:earlier))
      if index > 0 { actions.push(:move(:nest)) }
      actions.push(:select_next)
    }
  }

  actions
}
