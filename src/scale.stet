// Where stations fall on the screen. The errors that matter are a few feet in hundreds, so a true
// scale would hide them. This one stretches the short distances between an exercise's landmarks,
// which are its corners, its markers and its deeds' lines. It's the same for every arrangement, so
// the markers stay put while the boundaries move.
import ./exercise { Exercise }
import ./ground { Feet }

// This leaves two columns between neighboring landmarks, for lines that are on neither.
const min_spacing = 3

pub type Scale { landmarks: List<Feet>, columns: List<Int> }
  claim @columns.size == @landmarks.size
  claim every east in 0..@landmarks.size, west in 0..east {
    @landmarks[west] < @landmarks[east] and @columns[west] + 1 < @columns[east]
  }

// Returns none if `width` columns can't keep the landmarks apart.
pub fn Scale.fit(exercise: Exercise, width: Size) -> Scale? {
  claim if result is some(scale) {
    every marker in exercise.markers { scale.landmarks.has(marker.station) }
  }

  // The whole tract is on the screen.
  claim if result is some(scale) {
    scale.landmarks.has(0)
      and scale.landmarks.has(exercise.tract.measured)
      and every column in scale.columns { 0 <= column < width }
  }

  // There's always a scale if each corner, marker and line of a deed can have three columns.
  claim if width >= 3 * (2 + exercise.markers.size + 2 * exercise.tract.deeds.size) {
    result is not none
  }

  tract = exercise.tract
  var landmarks: List<Feet> = [0, tract.measured]
  for marker in exercise.markers { landmarks.push(marker.station) }
  for deed in 0..tract.deeds.size { landmarks += [tract.call(deed).west, tract.call(deed).east] }
  landmarks.retain(station => 0 <= station <= tract.measured)
  landmarks.sort()
  landmarks.dedup()

  spare = try Size.of(width - 1 - min_spacing * (landmarks.size - 1))
  columns = List.filled_by(landmarks.size, index => {
    min_spacing * index + spare * landmarks[index].units / tract.measured.units
  })

  Scale { landmarks, columns }
}

// Only a landmark itself gets its column, so a line that misses a marker is never drawn on it.
pub fn Scale.column(self, station: Feet) -> Int {
  claim every index, landmark in @landmarks {
    (result < @columns[index]) == (station < landmark)
      and (result > @columns[index]) == (station > landmark)
  }

  west = @landmarks.find_last_where(landmark => landmark <= station)
    else panic("the station is in the tract")
  if @landmarks[west] == station { return @columns[west] }

  between = @columns[west + 1] - @columns[west] - 1
  (part, whole) = (station - @landmarks[west], @landmarks[west + 1] - @landmarks[west])
  @columns[west] + 1 + between * part.units / whole.units
}
