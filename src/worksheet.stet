// The worked arithmetic for an arrangement, in steps that can be checked on a calculator.
import ./arrangement { Arrangement, SaleId }
import ./exercise { Exercise, Marker }
import ./ground { Feet, Span }
import ./proration
import ./strip { DeedId, Strip }
import ./survey { Sale, Survey }
import ./tract { Tract }

pub data Section { heading: Text, lines: List<Text> }

pub fn work_out(exercise: Exercise, arrangement: Arrangement) -> List<Section> {
  proved require arrangement.is_for(exercise.tract)

  tract = exercise.tract
  laid_out = survey.lay_out(tract, arrangement)
  sales = List.filled_by(laid_out.sales.size, sale => sale_section(tract, laid_out, sale))
  [tract_section(tract)] + sales + [
    error_section(tract, laid_out.strip),
    total_section(tract, laid_out.strip),
    marker_section(exercise, laid_out.strip),
  ]
}

fn tract_section(tract: Tract) -> Section {
  error = tract.measured - tract.on_paper
  verdict = if error < 0 { "a shortage" } else if error > 0 { "a surplus" } else { "no error" }
  Section {
    heading: "The tract",
    lines: [
      "Measured, less the paper frontage: {difference(tract.measured, tract.on_paper)} ft, {verdict}",
      "Lines are given in feet east of the west corner.",
    ],
  }
}

fn sale_section(tract: Tract, laid_out: Survey, id: SaleId) -> Section {
  sale = laid_out.sales[id]
  var lines = List<Text>()
  for lot in sale.lots {
    lines.push("{tract.deeds[lot].buyer} calls for {tract.deeds[lot].description}:")
    lines.push("  {call_steps(tract, lot)}")
  }

  lines += availability_steps(tract, laid_out, id)
  buyers = sale.lots.map(lot => tract.deeds[lot].buyer).join(", ")
  if sale.lots is [deed] {
    lines.push("{buyers} gets {sale.available} ft{location(laid_out.strip, deed)}")
    return Section { heading: "Sale {id + 1}: {buyers}", lines }
  }

  lines += proration_steps(tract, laid_out.strip, sale)
  Section { heading: "Sale {id + 1}: {buyers}, created together", lines }
}

// Shows how a deed's lines are found. Those that run from the east corner need a subtraction.
fn call_steps(tract: Tract, deed: DeedId) -> Text {
  match tract.deeds[deed].description {
    :from_west(_, _) => "from {tract.call(deed)}"
    :from_east(skip, width) => "from {east_line(tract, skip + width)} to {east_line(tract, skip)}"
    :all_but(west, east) => "from {west} to {east_line(tract, east)}"
  }
}

fn east_line(tract: Tract, distance: Feet) -> Text {
  if distance == 0 { tract.measured.text() } else { "({difference(tract.measured, distance)})" }
}

// Starts from the width that a sale calls for, and takes off each piece that it can't have.
fn availability_steps(tract: Tract, laid_out: Survey, id: SaleId) -> List<Text> {
  call = laid_out.sales[id].call
  var lines: List<Text> = ["Width called for: {difference(call.east, call.west)}"]
  var left = call.overlap(Span { west: 0, east: tract.measured }).width()
  if left < call.width() {
    lines.push("Less what lies outside the tract: {difference(call.width(), call.width() - left)}")
  }

  for parcel in laid_out.strip.parcels {
    lost = parcel.span.overlap(call)
    is_earlier = laid_out.sales[..id].any(sale => sale.lots.has(parcel.deed))
    if lost.is_empty() or not is_earlier { continue }
    holder = tract.deeds[parcel.deed].buyer
    lines.push("{holder} already holds {lost}: {difference(left, lost.width())}")
    left -= lost.width()
  }

  lines
}

fn proration_steps(tract: Tract, strip: Strip, sale: Sale) -> List<Text> {
  var lines: List<Text> = [
    "The lots' widths on paper: {total(sale.paper_widths)}",
    "Prorate each lot, to the nearest hundredth:",
  ]

  buyers = sale.lots.map(lot => tract.deeds[lot].buyer)
  whole = sale.paper_widths.sum()
  own_shares = proration.own_shares(sale.available, sale.paper_widths)
  for index, width in sale.paper_widths {
    lines.push("  {buyers[index]}: {width} × {sale.available} ÷ {whole} = {own_shares[index]}")
  }

  lines += adjustment_steps(sale, buyers, own_shares)
  for index, lot in sale.lots {
    lines.push("{buyers[index]} gets {sale.shares[index]} ft{location(strip, lot)}")
  }

  lines
}

// Accounts for each lot that doesn't get just what its own sum gives.
fn adjustment_steps(sale: Sale, buyers: [Text], own_shares: [Feet]) -> List<Text> {
  if own_shares.sum() == sale.available { return [] }

  comparison = if own_shares.sum() < sale.available { "more" } else { "less" }
  var lines: List<Text> = [
    "In all: {total(own_shares)}",
    "The lots have to fill exactly {sale.available} ft, so adjust for rounding:",
    "  To choose, try each lot from west to east until the shares add up.",
    "  Prorate the total paper width of the lots to its west.",
    "  Prorate that again with its own width added, and subtract.",
    "  If the difference is {comparison} than its own sum gave, the lot gets that.",
  ]

  for index, share in sale.shares {
    (buyer, own) = (buyers[index], own_shares[index])
    if share > own {
      lines.push("  {buyer} gains a hundredth: {total([own, share - own])}")
    }

    if share < own {
      lines.push("  {buyer} loses a hundredth: {difference(own, own - share)}")
    }

    if share != own { lines += choice_steps(sale, index) }
  }

  lines
}

// The three sums that show why a subdivision's lot, counted from the west, was adjusted.
fn choice_steps(sale: Sale, index: Size) -> List<Text> {
  (widths, available) = (sale.paper_widths, sale.available)
  (before, through, whole) = (widths[..index].sum(), widths[..index + 1].sum(), widths.sum())
  west = proration.proportion(available, before, whole)
  east = proration.proportion(available, through, whole)
  [
    "    The lots to the west: {before} × {available} ÷ {whole} = {west}",
    "    With this lot added: {through} × {available} ÷ {whole} = {east}",
    "    The difference: {difference(east, west)}",
  ]
}

fn location(strip: Strip, deed: DeedId) -> Text {
  spans = strip.parcels.filter(parcel => parcel.deed == deed).map(parcel => "{parcel.span}")
  if spans.is_empty() { "" } else { ": " + spans.join(", ") }
}

fn error_section(tract: Tract, strip: Strip) -> Section {
  lines = List.filled_by(tract.deeds.size, deed => {
    "{tract.deeds[deed].buyer}: {difference(strip.width_held(deed), tract.paper_width(deed))}"
  })

  Section { heading: "Gain or loss: ground held, less the width on paper", lines }
}

fn total_section(tract: Tract, strip: Strip) -> Section {
  parcels = List.filled_by(tract.deeds.size, deed => strip.width_held(deed))
  var lines: List<Text> = ["Parcels: {total(parcels)}"]
  for gap in strip.gaps { lines.push("Unsold gap: {difference(gap.east, gap.west)}") }
  unsold = strip.gaps.sum(gap => gap.width())
  lines.push("Sold and unsold: {total([parcels.sum(), unsold])} ft, as measured")
  Section { heading: "The check", lines }
}

fn marker_section(exercise: Exercise, strip: Strip) -> Section {
  lines = exercise.markers.map(marker => {
    "{marker.name} at {marker.station}: {finding(marker, exercise.tract, strip)}"
  })

  Section { heading: "The markers", lines }
}

// Says which boundary a marker is on, or else how far away the nearest one is.
pub fn finding(marker: Marker, tract: Tract, strip: Strip) -> Text {
  if strip.has_boundary(marker.station) {
    west = holder_name(tract, strip.holder(marker.station - 0.01))
    return "on the line between {west} and {holder_name(tract, strip.holder(marker.station))}"
  }

  boundaries = strip.parcels.flat_map(parcel => [parcel.span.west, parcel.span.east])
  miss = boundaries.map(boundary => boundary - marker.station).min_by(offset => offset.abs())
    else return "no ground has been sold"
  "the nearest line is {miss.abs()} ft to the {if miss < 0 { "west" } else { "east" }}"
}

fn holder_name(tract: Tract, holder: DeedId?) -> Text {
  if holder is some(deed) { tract.deeds[deed].buyer } else { "unsold ground" }
}

fn difference(from: Feet, less: Feet) -> Text { "{from} - {less} = {from - less}" }

fn total(terms: [Feet]) -> Text {
  "{terms.map(term => term.text()).join(" + ")} = {terms.sum()}"
}
