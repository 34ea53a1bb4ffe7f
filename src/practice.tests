// These tests judge all 300 tracts by the owner's rules, without any of vetting's code.
import codec
import sha256
import ./course { exercises }
import ./helpers { notation, parcels_of, solutions_of, spelled_out }
import ./strip { DeedId }

fn deed_of(tract: Tract, buyer: Str) -> DeedId {
  tract.deeds.find_where(deed => deed.buyer == buyer) else panic("{buyer} isn't a buyer")
}

fn check_is_believable(exercise: Exercise) {
  tract = exercise.tract
  expect 150 <= tract.on_paper <= 700 and tract.measured != tract.on_paper
  expect tract.on_paper * 95 <= tract.measured * 100 <= tract.on_paper * 105
  for deed in 0..tract.deeds.size {
    (on_paper, measured) = (tract.paper_call(deed), tract.call(deed))
    expect 0 <= on_paper.west and on_paper.west + 30 <= on_paper.east <= tract.on_paper
    expect 0 <= measured.west < measured.east <= tract.measured
    for before in 0..deed {
      expect tract.paper_call(before).west < on_paper.west
        and tract.paper_call(before).east < on_paper.east
    }
  }

  expect Set.of(tract.deeds.map(deed => deed.buyer)).size == tract.deeds.size
  expect Set.of(exercise.markers.map(marker => marker.name)).size == exercise.markers.size
}

fn check_story(exercise: Exercise, subdivisions: Str) {
  (story, tract) = (exercise.story, exercise.tract)
  expect story.contains(subdivisions) and story.contains(" {tract.deeds.size} buyers")
  expect story.contains("shorter") == (tract.measured < tract.on_paper)
  expect story.contains("longer") == (tract.measured > tract.on_paper)
}

fn check_first_hint(exercise: Exercise, solution: Arrangement) {
  (sides, some(place)) = exercise.hints[0].trim_prefix("Going east, ").cut_text(" at the ")
    else panic("it names a place")
  marker = exercise.markers.first_where(named => "{named.name.lower_ascii()}." == place)
    else panic("it names a marker")
  for side in sides.split_text(" and ") {
    (buyer, verb) = side.cut_text("'s ground ")
    expect parcels_of(exercise.tract, solution).any(parcel => {
      line = if verb == "begins" { parcel.span.west } else { parcel.span.east }
      parcel.deed == deed_of(exercise.tract, buyer) and line == marker.station
    })
  }
}

fn check_second_hint(exercise: Exercise, solution: Arrangement) {
  [earlier, "came", "before", later] =
    exercise.hints[1].trim_suffix(".").words().list() else panic("it names two buyers")
  expect solution.sale_of[deed_of(exercise.tract, earlier)]
    < solution.sale_of[deed_of(exercise.tract, later)]
}

table Level | first: Int | deed_counts: [Int; 2] | subdivisions: Int | in_words: Str {
  easy      | 100        | [3, 4]                | 0                 | "no subdivisions"
  medium    | 200        | [4, 5]                | 1                 | "one subdivision"
  hard      | 300        | [5, 6]                | 2                 | "two subdivisions"
}

fn Level.tracts(self) -> List<Exercise> {
  List.filled_by(100, index => exercise_for(@first + index))
}

test "every tract is a fair and believable puzzle of its level, with a true story and hints" {
  level = each(Level.all)
  exercise = exercise_for(level.first + each(0..100))
  tract = exercise.tract
  check_is_believable(exercise)
  check_story(exercise, level.in_words)
  expect level.deed_counts.has(tract.deeds.size) and exercise.hints.size == 3
  expect not exercise.is_solved_by(Arrangement.new(tract))

  solutions = solutions_of(exercise)
  expect solutions.map(notation).has(spelled_out(exercise))

  parcels = parcels_of(tract, solutions[0])
  expect Set.of(parcels.map(parcel => parcel.deed)).size == tract.deeds.size
  for solution in solutions {
    expect parcels_of(tract, solution) == parcels
    expect notation(solution).words().list().count(sale => sale.size > 1) == level.subdivisions
    check_first_hint(exercise, solution)
    check_second_hint(exercise, solution)
  }
}

test "each level is varied" {
  set_time_limit(120s)
  level = each(Level.all)
  puzzles = level.tracts()
  tracts = puzzles.map(puzzle => puzzle.tract)
  expect level.deed_counts.all(count => tracts.any(tract => tract.deeds.size == count))
  expect tracts.count(tract => tract.measured < tract.on_paper) >= 25
  expect tracts.count(tract => tract.measured > tract.on_paper) >= 25

  deeds = tracts.flat_map(tract => tract.deeds)
  expect deeds.any(deed => deed.description is :from_west(_, _))
  expect deeds.any(deed => deed.description is :from_east(_, _))
  expect deeds.any(deed => deed.description is :all_but(_, _))

  // An arrangement of the fewer deeds is counted with the one that the same keys give with a deed
  // more, and so are the two that run from east to west.
  var with_gaps = 0, reversed = 0, solved_by = Map<List<Size>, Int>()
  for puzzle in puzzles {
    solutions = solutions_of(puzzle)
    if survey.lay_out(puzzle.tract, solutions[0]).strip.gaps.size > 0 { with_gaps += 1 }
    for solution in solutions {
      solved_by.increment((solution.sale_of + [solution.sale_count])[..level.deed_counts[1]])
      if "F E D C B A".ends_with(notation(solution)) { reversed += 1 }
    }
  }

  expect with_gaps >= 10
  expect (solved_by.values() + [reversed]).filter(count => count > 33) == []
}

fn all_tracts() -> List<Exercise> { Level.all.flat_map(level => level.tracts()) }

test "no two tracts have even the same two frontages" {
  set_time_limit(120s)
  frontages =
    (exercises + all_tracts()).map(puzzle => (puzzle.tract.on_paper, puzzle.tract.measured))
  expect Set.of(frontages).size == 310
}

// If this fails, homework that has already been set no longer means the same tracts.
test "a number always gives the same tract" {
  set_time_limit(120s)
  expect codec.hex(sha256.sha256("{all_tracts()}"))
    == "48d30543c31442aaa814feb4dd2d595db2456b61531fa867022339a9e0a2eed5"
}
