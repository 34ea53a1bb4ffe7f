import ./arrangement { Arrangement }
import ./helpers { arranged, notation, reachable }
import ./survey

// For each exercise, the answer that its hints lead to, and how many arrangements match its
// markers. The counts came from a separate program.
const answers: List<(Text, Int)> = [
  ("B A", 1),
  ("C B A", 2),
  ("C B A D", 5),
  ("ABC", 1),
  ("B A CD", 3),
  ("D ABC", 1),
  ("C AB DE", 3),
  ("E CD AB", 3),
  ("DE C AB", 1),
  ("A EF BCD", 2),
]

fn solutions(exercise: Exercise) -> List<Arrangement> {
  reachable(exercise.tract).filter(arrangement => exercise.is_solved_by(arrangement))
}

test "every exercise can be solved, and none starts out solved" {
  index = each(0..exercises.size)
  exercise = exercises[index]
  (answer, count) = answers[index]
  expect not exercise.is_solved_by(Arrangement.new(exercise.tract))
  expect exercise.is_solved_by(arranged(exercise.tract, answer))
  expect solutions(exercise).size == count
}

test "all of an exercise's solutions give everyone some ground, and the same ground" {
  exercise = exercises[each(0..exercises.size)]
  strips = solutions(exercise).map(solution => survey.lay_out(exercise.tract, solution).strip)
  layouts = strips.map(strip => strip.parcels.sorted_by(parcel => parcel.span.west))
  expect layouts.all(layout => layout == layouts[0])
  for deed in 0..exercise.tract.deeds.size { expect strips[0].width_held(deed) > 0 }
}

test "no arrangement moves a deed wholly outside its own call" {
  tract = exercises[each(0..exercises.size)].tract
  var strays = List<Text>()
  for arrangement in reachable(tract) {
    parcels = survey.lay_out(tract, arrangement).strip.parcels
    for id, deed in tract.deeds {
      held = parcels.filter(parcel => parcel.deed == id)
      if held.size > 0 and held.all(parcel => parcel.span.overlap(tract.call(id)).is_empty()) {
        strays.push("{deed.buyer} in {notation(arrangement)}")
      }
    }
  }

  expect strays == []
}

test "every order that matches the markers is accepted" {
  expect solutions(exercises[4]).map(notation).sorted() == ["B A CD", "B CD A", "CD B A"]
}

test "a boundary that's a hundredth of a foot off doesn't match" {
  marker = Marker { name: "Iron pipe", station: each(108.39, 108.41) }
  exercise = Exercise { ..exercises[0], markers: [marker] }
  expect not exercise.is_solved_by(arranged(exercise.tract, "B A"))
}
