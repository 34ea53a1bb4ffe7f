// The practice tracts. Each is made from its number alone, when it's first opened.
import random
import ./arrangement { Arrangement, SaleId }
import ./draft { Draft }
import ./exercise { Exercise, Marker }
import ./strip { Strip }
import ./survey
import ./tract { Tract }
import ./vetting { Precedence }

// The first digit is the level.
pub type TractNumber = Int where 100 <= it <= 399

// Changing this changes every tract. Vetting sees one at a time, so it's the tests that show that
// this seed gives varied levels. Not every seed does.
const seed = 1

const roads: List<Text> = [
  "Bridge Street", "Canal Road", "Creek Road", "Forge Lane", "Furnace Road", "Kiln Lane",
  "Meadow Lane", "Plank Road", "Post Road", "Ridge Road", "River Road", "Sawmill Road",
  "School Lane", "Spring Street", "Stage Road", "Tollgate Pike",
]

const mishaps: List<Text> = [
  "A flood took the county's records.",
  "The deed book was lost in a fire.",
  "Mice got into the clerk's ledger.",
  "The clerk never wrote down a date.",
  "The dates have faded past reading.",
]

// Draws until a tract passes vetting.
pub fn exercise_for(number: TractNumber) -> Exercise {
  // The markers settle the ground.
  claim every one: Arrangement, other: Arrangement {
    if one.is_for(result.tract)
        and other.is_for(result.tract)
        and result.is_solved_by(one)
        and result.is_solved_by(other) {
      vetting.is_same_ground(
        survey.lay_out(result.tract, one).strip,
        survey.lay_out(result.tract, other).strip,
      )
    }
  }

  var rng = random.stream(seed, number)
  subdivisions = number / 100 - 1

  // The larger size is the likelier, since three deeds have too few orders to fill half a level.
  deed_count = subdivisions + if rng.below(3) == 0 { 3 } else { 4 }
  loop {
    Draft { tract, markers } = draft.draw(edit rng, deed_count, subdivisions)
    key = vetting.vet(tract, markers, subdivisions) catch _ { continue }

    // Without this, one of those guesses would solve over a third of the first level.
    if key.solutions.any(is_easy_guess) and rng.below(4) > 0 { continue }

    solution = key.solutions[0]
    strip = survey.lay_out(tract, solution).strip
    return Exercise {
      title: "Tract {number}",
      road: roads[rng.below(roads.size)],
      story: story(mishaps[rng.below(mishaps.size)], tract, subdivisions),
      hints: [
        marker_hint(tract, strip, markers[rng.below(markers.size)]),
        order_hint(tract, key.precedence),
        solution_hint(tract, solution),
      ],
      tract,
      markers,
    }
  }
}

// It's the opening order with two neighbors swapped, or turned around.
fn is_easy_guess(arrangement: Arrangement) -> Bool {
  sale_of = arrangement.sale_of
  opening: List<SaleId> = List.filled_by(sale_of.size, deed => deed)
  arrangement.subdivision_count() == 0
    and (opening.sum(deed => (sale_of[deed] - deed).abs()) == 2 or sale_of == opening.reversed())
}

fn story(mishap: Str, tract: Tract, subdivisions: Size) -> Text {
  error = if tract.measured < tract.on_paper { "shorter" } else { "longer" }
  sales = ["were no subdivisions", "was one subdivision", "were two subdivisions"][subdivisions]
  "{mishap} This tract went to {tract.deeds.size} buyers, and is {error} than its papers say. "
    + "There {sales}."
}

fn marker_hint(tract: Tract, strip: Strip, marker: Marker) -> Text {
  var sides = List<Text>()
  if strip.holder(marker.station - 0.01) is some(west) {
    sides.push("{tract.deeds[west].buyer}'s ground ends")
  }

  if strip.holder(marker.station) is some(east) {
    sides.push("{tract.deeds[east].buyer}'s ground begins")
  }

  "Going east, {sides.join(" and ")} at the {marker.name.lower_ascii()}."
}

fn order_hint(tract: Tract, precedence: Precedence) -> Text {
  "{tract.deeds[precedence.earlier].buyer} came before {tract.deeds[precedence.later].buyer}."
}

fn solution_hint(tract: Tract, solution: Arrangement) -> Text {
  sales = List.filled_by(solution.sale_count, sale => {
    buyers = solution.lots(sale).map(lot => tract.deeds[lot].buyer)
    (others, last) = (buyers[..buyers.size - 1], buyers[buyers.size - 1])
    if others.is_empty() { last } else { "{others.join(", ")} and {last} together" }
  })

  "First {sales.join("; then ")}."
}
