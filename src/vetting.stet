// What a tract and its markers have to be, before they're set for practice.
import ./arrangement { Arrangement }
import ./exercise { Marker }
import ./ground { Feet, Span }
import ./strip { DeedId, Strip }
import ./survey
import ./tract { Tract }

pub type Flaw =
  | unbelievable
  | crowded
  | starts_solved
  | unsolvable
  | wrong_subdivisions
  | unsettled_ground
  | landless_buyer
  | order_is_free
  | stray_lot

pub data Precedence { earlier: DeedId, later: DeedId }

// All of a tract's solutions, and two deeds that are in the same order in each.
pub data AnswerKey { solutions: List<Arrangement>, precedence: Precedence }

// Tries every arrangement, and fails with the first flaw that it finds.
pub fn vet(tract: Tract, markers: [Marker], subdivisions: Size) -> AnswerKey {
  // The key has every solution, and nothing else.
  claim if succeeds {
    result.solutions.size > 0 and every solution in result.solutions {
      solution.is_for(tract) and exercise.is_solution(tract, markers, solution)
    }
  }

  claim if succeeds {
    every arrangement: Arrangement {
      if arrangement.is_for(tract) and exercise.is_solution(tract, markers, arrangement) {
        result.solutions.has(arrangement)
      }
    }
  }

  claim if succeeds {
    every solution in result.solutions {
      is_same_ground(
        survey.lay_out(tract, result.solutions[0]).strip,
        survey.lay_out(tract, solution).strip,
      )
    }
  }

  if not is_believable(tract) { fail Flaw.unbelievable }
  if not fits_the_screen(tract, markers) { fail Flaw.crowded }
  if exercise.is_solution(tract, markers, Arrangement.new(tract)) { fail Flaw.starts_solved }

  solutions = solutions_of(tract, markers)
  solution = solutions.first() else fail Flaw.unsolvable
  if not is_settled(tract, solutions) { fail Flaw.unsettled_ground }
  if solutions.any(other => other.subdivision_count() != subdivisions) {
    fail Flaw.wrong_subdivisions
  }

  strip = survey.lay_out(tract, solution).strip
  if any deed in 0..tract.deeds.size { strip.width_held(deed) == 0 } { fail Flaw.landless_buyer }
  precedence = shared_precedence(solutions, tract.deeds.size) else fail Flaw.order_is_free
  if can_stray(tract) { fail Flaw.stray_lot }
  AnswerKey { solutions, precedence }
}

fn solutions_of(tract: Tract, markers: [Marker]) -> List<Arrangement> {
  claim every solution in result {
    solution.is_for(tract) and exercise.is_solution(tract, markers, solution)
  }

  claim every arrangement: Arrangement {
    if arrangement.is_for(tract) and exercise.is_solution(tract, markers, arrangement) {
      result.has(arrangement)
    }
  }

  arrangements = Arrangement.all(tract)
  var solutions = List<Arrangement>()
  for at, arrangement in arrangements {
    invariant every done in 0..at {
      if exercise.is_solution(tract, markers, arrangements[done]) {
        solutions.has(arrangements[done])
      }
    }

    if exercise.is_solution(tract, markers, arrangement) { solutions.push(arrangement) }
  }

  solutions
}

fn is_settled(tract: Tract, solutions: [Arrangement]) -> Bool {
  proved require solutions.size > 0 and every solution in solutions { solution.is_for(tract) }
  claim if result {
    every solution in solutions {
      is_same_ground(
        survey.lay_out(tract, solutions[0]).strip,
        survey.lay_out(tract, solution).strip,
      )
    }
  }

  first = survey.lay_out(tract, solutions[0]).strip
  for solution in solutions {
    if not has_same_parcels(first, survey.lay_out(tract, solution).strip) { return false }
  }

  true
}

fn is_believable(tract: Tract) -> Bool {
  error = (tract.measured - tract.on_paper).abs()
  150 <= tract.on_paper <= 700
    and 0 < error * 20 <= tract.on_paper
    and every deed in 0..tract.deeds.size { is_believable_deed(tract, deed) }
}

fn is_believable_deed(tract: Tract, deed: DeedId) -> Bool {
  paper_call = tract.paper_call(deed)
  paper_call.width() >= 30
    and Span { west: 0, east: tract.on_paper }.encloses(paper_call)
    and Span { west: 0, east: tract.measured }.encloses(tract.call(deed))
    and every other in 0..tract.deeds.size {
      other == deed or not tract.paper_call(other).encloses(paper_call)
    }
}

// At 80 by 24, the deeds and the markers have eight rows between them, and a marker's label takes
// up to a seventh of the frontage. These aren't taken from the screen's code, so that a change of
// layout can't change which tract a number gives.
fn fits_the_screen(tract: Tract, markers: [Marker]) -> Bool {
  stations = (markers.map(marker => marker.station.units) + [tract.measured.units]).sorted()
  tract.deeds.size + markers.size <= 8 and every east in 1..stations.size {
    (stations[east] - stations[east - 1]) * 7 >= tract.measured.units
  }
}

// Each buyer holds just the same hundredths in both.
pub spec fn is_same_ground(one: Strip, other: Strip) -> Bool {
  every deed: DeedId, station: Feet { one.holds(deed, station) == other.holds(deed, station) }
}

fn has_same_parcels(one: Strip, other: Strip) -> Bool {
  claim if result { is_same_ground(one, other) }

  one.parcels.all(parcel => other.parcels.has(parcel))
    and other.parcels.all(parcel => one.parcels.has(parcel))
}

fn can_stray(tract: Tract) -> Bool {
  for arrangement in Arrangement.all(tract) {
    if has_stray_lot(tract, survey.lay_out(tract, arrangement).strip) { return true }
  }

  false
}

// Some deed holds ground, and none of it is within its own call.
fn has_stray_lot(tract: Tract, strip: Strip) -> Bool {
  strip.parcels.any(held => {
    strip.parcels.all(parcel => {
      parcel.deed != held.deed or parcel.span.overlap(tract.call(held.deed)).is_empty()
    })
  })
}

// It's more help to hear of a pair that starts out the other way around, so those are preferred.
fn shared_precedence(solutions: [Arrangement], deed_count: Size) -> Precedence? {
  var found: Precedence? = none
  for earlier in 0..deed_count {
    for later in 0..deed_count {
      if solutions.all(solution => solution.sale_of[earlier] < solution.sale_of[later]) {
        found = Precedence { earlier, later }
        if earlier > later { return found }
      }
    }
  }

  found
}
