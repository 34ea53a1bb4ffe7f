import ./catalog { exercise_for }
import ./helpers { all_numbers, each_of, reachable }
import ./survey

test "every parcel and gap has room between its lines, and a line is under a marker only if it matches" {
  set_time_limit(120s)
  exercise = each_of(all_numbers)
  width = each(78, 131)
  scale = Scale.fit(exercise, width) else panic("the exercise fits")
  expect scale.column(0) == 0 and scale.column(exercise.tract.measured) == width - 1

  for arrangement in reachable(exercise.tract) {
    strip = survey.lay_out(exercise.tract, arrangement).strip
    spans = strip.parcels.map(parcel => parcel.span) + strip.gaps
    for span in spans { expect scale.column(span.west) + 1 < scale.column(span.east) }
    for marker in exercise.markers {
      looks_matched = spans.any(span => scale.column(span.west) == scale.column(marker.station))
      expect looks_matched == strip.has_boundary(marker.station)
    }
  }
}

test "four landmarks need ten columns" {
  expect Scale.fit(exercise_for(1), 9) is none
  expect Scale.fit(exercise_for(1), 10) is not none
}
