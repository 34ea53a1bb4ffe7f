// A tract as the surveyor finds it: its two frontages and the wording of its deeds.
import ./ground { Feet, Span }
import ./strip { DeedId }

// How a deed describes its ground. Each distance runs from one corner of the tract, which is why
// deeds that fit together on paper can overlap or leave a gap on the ground.
pub type Description =
  | from_west(skip: Feet, width: Feet)
  | from_east(skip: Feet, width: Feet)
  | all_but(west: Feet, east: Feet)

pub Description is Shown {
  fn text(self) -> Text {
    match self {
      :from_west(skip, width) if skip == 0 => "the west {plain(width)} ft"
      :from_west(skip, width) => "the east {plain(width)} of the west {plain(skip + width)} ft"
      :from_east(skip, width) if skip == 0 => "the east {plain(width)} ft"
      :from_east(skip, width) => "the west {plain(width)} of the east {plain(skip + width)} ft"
      :all_but(west, east) if west == 0 => "all but the east {plain(east)} ft"
      :all_but(west, east) if east == 0 => "all but the west {plain(west)} ft"
      :all_but(west, east) => "all but west {plain(west)} and east {plain(east)} ft"
    }
  }
}

fn plain(distance: Feet) -> Text { distance.text().without_trailing_zeros() }

// Reads the words literally. "The west 100 ft" is all the ground within 100 ft of the west corner,
// and "the east 30" of that is what's left without the west 70.
spec fn Description.includes(self, frontage: Feet, station: Feet) -> Bool {
  // The distance from each corner to the far side of the hundredth at `station`.
  (to_west, to_east) = (station.units + 1, frontage.units - station.units)
  match self {
    :from_west(skip, width) => skip.units < to_west <= skip.units + width.units
    :from_east(skip, width) => skip.units < to_east <= skip.units + width.units
    :all_but(west, east) => to_west > west.units and to_east > east.units
  }
}

spec fn Description.hundredths_stated(self, frontage: Feet) -> Int {
  match self {
    :from_west(_, width) | :from_east(_, width) => width.units
    :all_but(west, east) => frontage.units - west.units - east.units
  }
}

// The span has just the ground that the words describe, and is as wide as they say.
spec fn is_call_of(span: Span, words: Description, frontage: Feet) -> Bool {
  span.east.units - span.west.units == words.hundredths_stated(frontage)
    and every station: Feet { span.covers(station) == words.includes(frontage, station) }
}

// Returns the ground that these words call for in a tract of this frontage.
fn Description.locate(self, frontage: Feet) -> Span {
  match self {
    :from_west(skip, width) => Span { west: skip, east: skip + width }
    :from_east(skip, width) => Span { west: frontage - skip - width, east: frontage - skip }
    :all_but(west, east) => Span { west, east: frontage - east }
  }
}

pub data Deed { buyer: Text, description: Description }

pub data Tract { on_paper: Feet, measured: Feet, deeds: List<Deed> }
  where on_paper > 0 and measured > 0 and runs_west_to_east(deeds, on_paper)

// On paper, each deed has some width, and none begins west of one that's listed before it.
fn runs_west_to_east(deeds: [Deed], on_paper: Feet) -> Bool {
  every east in 0..deeds.size {
    call = deeds[east].description.locate(on_paper)
    call.west < call.east
      and every west in 0..east { deeds[west].description.locate(on_paper).west <= call.west }
  }
}

// Returns the ground that a deed would get if it came first.
pub fn Tract.call(self, deed: DeedId) -> Span {
  claim is_call_of(result, @deeds[deed].description, @measured)

  @deeds[deed].description.locate(@measured)
}

// Returns what it would get if the tract also measured what its papers say.
pub fn Tract.paper_call(self, deed: DeedId) -> Span {
  claim is_call_of(result, @deeds[deed].description, @on_paper)

  @deeds[deed].description.locate(@on_paper)
}

pub fn Tract.paper_width(self, deed: DeedId) -> Feet {
  claim result.units == @deeds[deed].description.hundredths_stated(@on_paper) and result > 0

  @paper_call(deed).width()
}

// Returns the ground between the outermost lines of these deeds.
pub fn Tract.joint_call(self, lots: [DeedId]) -> Span {
  require lots.size > 0
  claim every lot in lots {
    result.west <= @call(lot).west and @call(lot).east <= result.east
  }

  claim any lot in lots { result.west == @call(lot).west }
  claim any lot in lots { result.east == @call(lot).east }

  var joint = @call(lots[0])
  for lot in lots {
    call = @call(lot)
    joint = Span { west: min(joint.west, call.west), east: max(joint.east, call.east) }
  }

  joint
}

spec fn Tract.both_call_for(self, first: DeedId, second: DeedId, station: Feet) -> Bool {
  require first < second < @deeds.size

  @deeds[first].description.includes(@measured, station)
    and @deeds[second].description.includes(@measured, station)
}

// Two of the first `count` deeds call for this hundredth.
spec fn Tract.is_disputed(self, count: Int, station: Feet) -> Bool {
  require count <= @deeds.size

  any second in 0..count, first in 0..second { @both_call_for(first, second, station) }
}

spec fn any_covers(spans: [Span], station: Feet) -> Bool {
  any span in spans { span.covers(station) }
}

// Returns the ground that two deeds both call for, once for each such pair.
pub fn Tract.disputes(self) -> List<Span> {
  claim every station: Feet {
    any_covers(result, station) == @is_disputed(@deeds.size, station)
  }

  var disputes = List<Span>()
  for second in 0..@deeds.size {
    for first in 0..second {
      invariant every station: Feet {
        any_covers(disputes, station)
          == (@is_disputed(second, station)
            or any done in 0..first { @both_call_for(done, second, station) })
      }

      overlap = @call(first).overlap(@call(second))
      if not overlap.is_empty() { disputes.push(overlap) }
    }
  }

  disputes
}
