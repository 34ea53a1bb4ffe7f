import ./arrangement { Arrangement }
import ./catalog { Number, exercise_for }
import ./helpers { all_numbers, arranged, each_of, notation, parcels_of, reachable, solutions_of }
import ./survey

// For each exercise, the answer that its hints lead to, and how many arrangements match its
// markers. The counts came from a separate program.
const answers: List<(Text, Int)> = [
  ("B A", 1),
  ("C B A", 2),
  ("C B A D", 5),
  ("ABC", 1),
  ("B A CD", 3),
  ("D ABC", 1),
  ("C AB DE", 3),
  ("E CD AB", 3),
  ("DE C AB", 1),
  ("A EF BCD", 2),
]

test "every exercise can be solved, and none starts out solved" {
  index = each(0..exercises.size)
  exercise = exercises[index]
  (answer, count) = answers[index]
  expect not exercise.is_solved_by(Arrangement.new(exercise.tract))
  expect exercise.is_solved_by(arranged(exercise.tract, answer))
  expect solutions_of(exercise).size == count
}

test "all of an exercise's solutions give everyone some ground, and the same ground" {
  exercise = exercises[each(0..exercises.size)]
  strips = solutions_of(exercise).map(solution => survey.lay_out(exercise.tract, solution).strip)
  layouts = strips.map(strip => strip.parcels.sorted_by(parcel => parcel.span.west))
  expect layouts.all(layout => layout == layouts[0])
  for deed in 0..exercise.tract.deeds.size { expect strips[0].width_held(deed) > 0 }
}

test "no arrangement moves a deed wholly outside its own call" {
  set_time_limit(120s)
  tract = each_of(all_numbers).tract
  var strays = List<Text>()
  for arrangement in reachable(tract) {
    parcels = survey.lay_out(tract, arrangement).strip.parcels
    for id, deed in tract.deeds {
      held = parcels.filter(parcel => parcel.deed == id)
      if held.size > 0 and held.all(parcel => parcel.span.overlap(tract.call(id)).is_empty()) {
        strays.push("{deed.buyer} in {notation(arrangement)}")
      }
    }
  }

  expect strays == []
}

test "the moves reach every order of every way to group neighbors" {
  expect exercises.map(exercise => reachable(exercise.tract).size)
    == [3, 11, 49, 11, 49, 49, 212, 261, 261, 1631]
}

fn parcels_in_words(number: Number, sales: Str) -> List<Text> {
  tract = exercise_for(number).tract
  parcels = parcels_of(tract, arranged(tract, sales))
  parcels.map(parcel => "{tract.deeds[parcel.deed].buyer} {parcel.span}")
}

test "a subdivision around the chapel shares the ground that's left" {
  expect parcels_in_words(7, "A C BD E") == [
    "Agnew 0.00 to 80.00",
    "Baird 80.00 to 140.00",
    "Chapel 140.00 to 190.00",
    "Baird 190.00 to 256.67",
    "Dove 256.67 to 320.00",
    "Ellis 331.30 to 391.30",
  ]

  expect parcels_in_words(7, "C ABDE") == [
    "Agnew 0.00 to 71.85",
    "Baird 71.85 to 140.00",
    "Chapel 140.00 to 190.00",
    "Baird 190.00 to 265.56",
    "Dove 265.56 to 337.41",
    "Ellis 337.41 to 391.30",
  ]
}

test "every order that matches the markers is accepted" {
  expect solutions_of(exercise_for(5)).map(notation).sorted() == ["B A CD", "B CD A", "CD B A"]
  expect solutions_of(exercise_for(7)).map(notation).sorted() == ["C AB DE", "C DE AB", "DE C AB"]
}

test "a boundary that's a hundredth of a foot off doesn't match" {
  marker = Marker { name: "Iron pipe", station: each(108.39, 108.41) }
  exercise = Exercise { ..exercise_for(1), markers: [marker] }
  expect not exercise.is_solved_by(arranged(exercise.tract, "B A"))
}
