// One puzzle, and what it takes to solve it.
import ./arrangement { Arrangement }
import ./ground { Station }
import ./survey
import ./tract { Tract }

// A corner marker that survives in the ground. It doesn't say whose corner it was.
pub data Marker { name: Text, station: Station }

pub data Exercise {
  title: Text,
  road: Text,
  story: Text,
  hints: List<Text>,  // from the gentlest to the one that gives the most away
  tract: Tract,
  markers: List<Marker>,
} where is_playable(hints, tract, markers)

// There's a deed to select, a hint to give and a marker to match, and no marker is off the map or
// on one of the tract's own corners.
fn is_playable(hints: [Text], tract: Tract, markers: [Marker]) -> Bool {
  tract.deeds.size > 0
    and hints.size > 0
    and markers.size > 0
    and markers.all(marker => 0 < marker.station < tract.measured)
}

// An exercise stores no answer, so the markers alone decide.
pub fn Exercise.is_solved_by(self, arrangement: Arrangement) -> Bool {
  proved require arrangement.is_for(@tract)
  claim result == every marker in @markers {
    survey.lay_out(@tract, arrangement).strip.is_boundary(marker.station)
  }

  is_solution(@tract, @markers, arrangement)
}

pub fn is_solution(tract: Tract, markers: [Marker], arrangement: Arrangement) -> Bool {
  proved require arrangement.is_for(tract)
  claim result == every marker in markers {
    survey.lay_out(tract, arrangement).strip.is_boundary(marker.station)
  }

  strip = survey.lay_out(tract, arrangement).strip
  markers.all(marker => strip.has_boundary(marker.station))
}
