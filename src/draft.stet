// Draws candidates for practice tracts, which vetting then accepts or rejects.
//
// Any change to what's drawn here changes the tracts that have been set as homework. Use only the
// generator's `below`, `sample` and `shuffle`, whose results are the same in every release of Stet.
import random { Rng }
import ./arrangement { Arrangement, Move }
import ./exercise { Marker }
import ./ground { Feet, Span, Station }
import ./strip { DeedId }
import ./survey
import ./tract { Deed, Description, Tract }

pub data Draft { tract: Tract, markers: List<Marker> }

// As in the course, initials run from west to east. The map shows just those where a lot is narrow.
const buyers: List<List<Text>> = [
  ["Abel", "Adams", "Akers", "Alcott", "Archer", "Arnold", "Atwood", "Ayres"],
  ["Bailey", "Barnes", "Beck", "Bishop", "Bowen", "Brady", "Briggs", "Burr"],
  ["Carver", "Clay", "Coffin", "Colby", "Conway", "Cooper", "Craig", "Curtis"],
  ["Dalton", "Darby", "Dean", "Decker", "Dillon", "Dorsey", "Drew", "Dwyer"],
  ["Earle", "Eddy", "Egan", "Elder", "Eliot", "Emery", "Ennis", "Estes"],
  ["Farley", "Fenn", "Finch", "Fisk", "Flynn", "Foley", "Fowler", "Frye"],
]

const marker_names: List<Text> = [
  "Axle", "Blazed oak", "Brass cap", "Cedar post", "Drill hole", "Granite post", "Gun barrel",
  "Iron pin", "Iron pipe", "Locust stake", "Rail spike", "Set stone", "Stone pile", "Wall corner",
]

// Draws a tract and a history of its sales, and sets markers on the lines that those sales left.
pub fn draw(edit rng: Rng, deed_count: Size, subdivisions: Size) -> Draft {
  tract = draw_tract(edit rng, deed_count)
  history = draw_history(edit rng, tract, subdivisions)
  stations = telling_lines(edit rng, tract, history)
  names = rng.sample(marker_names, stations.size)
  markers = List.filled_by(stations.size, at => Marker { name: names[at], station: stations[at] })
  Draft { tract, markers }
}

// On paper the deeds leave no gap, so a refused sale always has a neighbor to be moved below.
fn draw_tract(edit rng: Rng, deed_count: Size) -> Tract {
  var calls = List<Span>(), on_paper: Feet = 0
  for deed in 0..deed_count {
    sold_twice = if deed > 0 and rng.below(4) > 0 { round_distance(edit rng, 5, 20) } else { 0 }
    west = on_paper - sold_twice
    on_paper += round_distance(edit rng, 50, 140)
    calls.push(Span { west, east: on_paper })
  }

  deeds = List.filled_by(deed_count, deed => Deed {
    buyer: buyers[deed][rng.below(buyers[deed].size)],
    description: describe(edit rng, calls[deed], on_paper),
  })

  percent = on_paper.units / 100
  error = Feet.units(percent + rng.below(4 * percent))
  Tract {
    on_paper,
    measured: if rng.below(2) == 0 { on_paper - error } else { on_paper + error },
    deeds,
  }
}

// Returns a multiple of 5 ft.
fn round_distance(edit rng: Rng, least: Int, most: Int) -> Feet {
  Feet.units(100 * (least + 5 * rng.below((most - least) / 5 + 1)))
}

// Words a call in one of the three ways. A lot at one corner isn't measured from the other.
fn describe(edit rng: Rng, call: Span, on_paper: Feet) -> Description {
  (west, east) = (call.west, on_paper - call.east)
  var wordings: List<Description> = [:all_but(west, east)]
  if east > 0 { wordings.push(:from_west(west, call.width())) }
  if west > 0 { wordings.push(:from_east(east, call.width())) }
  wordings[rng.below(wordings.size)]
}

// Enough moves that the result owes little to the opening arrangement.
const scrambling_moves = 100

fn draw_history(edit rng: Rng, tract: Tract, subdivisions: Size) -> Arrangement {
  require 2 * subdivisions <= tract.deeds.size

  var history = Arrangement.new(tract), moves = 0
  while moves < scrambling_moves or history.subdivision_count() != subdivisions {
    move = Move.all[rng.below(Move.all.size)]
    history = history.after(move, rng.below(tract.deeds.size)) catch _ { continue }
    moves += 1
  }

  history
}

// Returns the lines that give a history away: one inside each subdivision, since that depends on
// all the ground that the subdivision got, and each one between two deeds that were sold alone.
fn telling_lines(edit rng: Rng, tract: Tract, history: Arrangement) -> List<Station> {
  proved require history.is_for(tract)

  var marked = List<DeedId>()  // A marker goes on the east line of each.
  for sale in 0..history.sale_count {
    lots = history.lots(sale)
    if lots.size > 1 {
      marked.push(lots[rng.below(lots.size - 1)])
    } else if history.sale_of.get(lots[0] + 1) is some(next) and history.lots(next).size == 1 {
      marked.push(lots[0])
    }
  }

  parcels = survey.lay_out(tract, history).strip.parcels
  lines: List<Station> =
    parcels.filter(parcel => marked.has(parcel.deed)).map(parcel => parcel.span.east)
  lines.sorted()
}
