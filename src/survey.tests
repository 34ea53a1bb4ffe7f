import ./arrangement { Move }
import ./helpers { arranged, tract_of }
import ./tract { Description }

fn widths(tract: Tract, sales: Str) -> List<Feet> {
  strip = lay_out(tract, arranged(tract, sales)).strip
  List.filled_by(tract.deeds.size, deed => strip.width_held(deed))
}

test "the later deed bears a shortage, unless the lots were created together" {
  tract = tract_of(200, 190, [:from_west(0, 120), :from_east(0, 80)])
  expect widths(tract, "A B") == [120, 70]
  expect widths(tract, "B A") == [110, 80]
  expect widths(tract, "AB") == [114, 76]
}

test "a surplus that no deed calls for is unsold, unless the lots were created together" {
  tract = tract_of(200, 210, [:from_west(0, 120), :from_east(0, 80)])
  expect lay_out(tract, arranged(tract, "B A")).strip.gaps == [Span { west: 120, east: 130 }]
  expect widths(tract, "AB") == [126, 84]
}

test "a surplus that two deeds call for goes to the earlier" {
  tract = tract_of(200, 210, [:all_but(0, 80), :all_but(120, 0)])
  expect widths(tract, "A B") == [130, 80]
  expect widths(tract, "B A") == [120, 90]
}

test "a deed gets nothing if all of its ground was sold before, and never passes a corner" {
  tract = tract_of(200, 190, [:from_west(0, 200), :from_west(50, 20)])
  expect widths(tract, "A B") == [190, 0]
  expect widths(tract, "B A") == [170, 20]
}

// The owner accepts this as a simplification. No exercise or practice tract goes so far.
test "a subdivision that loses much ground can shift a lot wholly off its own call" {
  tract = tract_of(200, 200, [
    :from_west(0, 100),
    :from_west(10, 80),
    :from_west(100, 10),
    :from_east(0, 90),
  ])
  strip = lay_out(tract, arranged(tract, "B ACD")).strip
  expect strip.parcels.filter(parcel => parcel.deed == 2).map(parcel => parcel.span)
    == [Span { west: 140, east: 146 }]
}

// The model's tracts are 0.60 ft wide on paper, so that lines often meet and rounding matters.
type Skip = Int where 0 <= it <= 29
type Width = Int where 1 <= it <= 31
type Measured = Int where 1 <= it <= 90
type Wording = west(Skip, Width) | east(Skip, Width) | all_but(Skip, Skip)

// Returns a deed's west line, east line and width on paper, in hundredths.
fn model_lines(wording: Wording, measured: Int) -> (Int, Int, Int) {
  match wording {
    :west(skip, width) => (skip, skip + width, width)
    :east(skip, width) => (measured - skip - width, measured - skip, width)
    :all_but(west, east) => (west, measured - east, 60 - west - east)
  }
}

// Rounds by counting the hundredths whose middles the exact share reaches.
fn model_share(ground: Size, part: Int, whole: Int) -> Int {
  List.filled_by(ground, at => at).count(at => (2 * at + 1) * whole <= 2 * ground * part)
}

fn model_shares(ground: Size, on_paper: [Int]) -> List<Int> {
  whole = on_paper.sum()
  lines = List.filled_by(on_paper.size + 1, at => model_share(ground, on_paper[..at].sum(), whole))
  var shares = on_paper.map(width => model_share(ground, width, whole))
  while shares.sum() != ground {
    step = (ground - shares.sum()).sign()
    wanted = List.filled_by(shares.size, lot => lines[lot + 1] - lines[lot] - shares[lot])
    adjusted = wanted.find(step) else panic("the rounded lines span all the ground")
    shares[adjusted] += step
  }

  shares
}

// A slow model of the rules, which hands out the frontage one hundredth at a time.
fn model_holders(wordings: [Wording], sale_of: [Size], measured: Size) -> List<Size?> {
  var holders: List<Size?> = List.filled(measured, none)
  lines = wordings.map(wording => model_lines(wording, measured))
  for sale in 0..wordings.size {
    lots = List.filled_by(wordings.size, deed => deed).filter(deed => sale_of[deed] == sale)
    free = List.filled_by(measured, at => at).filter(at => {
      holders[at] is none
        and lots.any(lot => lines[lot].0 <= at)
        and lots.any(lot => at < lines[lot].1)
    })

    var given = 0
    for index, share in model_shares(free.size, lots.map(lot => lines[lot].2)) {
      for at in free[given..given + share] { holders[at] = lots[index] }
      given += share
    }
  }

  holders
}

fn compare_with_model(wordings: [Wording], measured: Measured, moves: [(Move, u8)]) {
  tract = tract_of(
    0.60,
    Feet.units(measured),
    wordings.map(wording => match wording {
      :west(skip, width) => Description.from_west(Feet.units(skip), Feet.units(width))
      :east(skip, width) => Description.from_east(Feet.units(skip), Feet.units(width))
      :all_but(west, east) => Description.all_but(Feet.units(west), Feet.units(east))
    }),
  )

  var arrangement = Arrangement.new(tract)
  for (move, deed) in moves {
    arrangement = arrangement.after(move, deed % wordings.size) catch _ { continue }
  }

  strip = lay_out(tract, arrangement).strip
  holders = List.filled_by(measured, at => strip.holder(Feet.units(at)))
  expect holders == model_holders(wordings, arrangement.sale_of, measured)
}

test "every hundredth goes where the model puts it" (
  first: Wording,
  others: List<Wording>,
  measured: Measured,
  moves: List<(Move, u8)>,
) {
  wordings = ([first] + others.first_items(6)).sorted_by(wording => model_lines(wording, 60).0)
  compare_with_model(wordings, measured, moves)
}

type RowWidth = Int where 10 <= it <= 19

// Deeds that are drawn freely often lie inside one another, and so make few large subdivisions.
test "a row of neighbors is laid out as the model has it" (
  row: [RowWidth; 6],
  measured: Measured,
  nested: List<u8>,
  moves: List<(Move, u8)>,
) {
  wordings: List<Wording> = List.filled_by(6, deed => {
    if deed < 3 { :west(10 * deed, row[deed]) } else { :east(50 - 10 * deed, row[deed]) }
  })

  compare_with_model(wordings, measured, nested.map(deed => (Move.nest, deed)) + moves)
}
