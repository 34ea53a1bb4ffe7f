// Who holds each hundredth of a foot of the measured frontage.
import ./ground { Feet, Span, Station }

// A deed's position in its tract's list of deeds.
pub type DeedId = Size

// One unbroken piece of ground. A deed has several if earlier deeds cut through its call.
pub data Parcel { deed: DeedId, span: Span }

pub type Strip {
  pub readonly frontage: Feet,
  pub readonly parcels: List<Parcel>,  // in the order that they were granted
  pub readonly gaps: List<Span>,       // the unsold ground, from west to east
}
  // Parcels and unsold gaps add up exactly to the measured frontage.
  claim @parcels.sum(parcel => width_of(parcel.span)) + @gaps.sum(gap => width_of(gap))
    == @frontage.units
  // Each hundredth of the frontage is in just one parcel or gap, and none reaches past a corner.
  claim every station: Feet {
    parcels_at(@parcels, station) + gaps_at(@gaps, station)
      == if 0 <= station < @frontage { 1 } else { 0 }
  }
  claim every parcel in @parcels { parcel.span.west < parcel.span.east }
  claim every gap in @gaps { gap.west < gap.east }
  claim are_apart_in_order(@gaps)

// Each gap is east of those before it, and doesn't even touch them.
spec fn are_apart_in_order(gaps: [Span]) -> Bool {
  every east in 0..gaps.size, west in 0..east { gaps[west].east < gaps[east].west }
}

spec fn width_of(span: Span) -> Int { span.east.units - span.west.units }

spec fn parcels_at(parcels: [Parcel], station: Feet) -> Int {
  parcels.count(parcel => parcel.span.covers(station))
}

spec fn gaps_at(gaps: [Span], station: Feet) -> Int { gaps.count(gap => gap.covers(station)) }

spec fn width_within(gaps: [Span], call: Span) -> Int {
  gaps.sum(
    gap => max(min(gap.east.units, call.east.units) - max(gap.west.units, call.west.units), 0)
  )
}

pub spec fn Strip.is_unsold(self, station: Feet) -> Bool {
  any gap in @gaps { gap.covers(station) }
}

pub spec fn Strip.holds(self, deed: DeedId, station: Feet) -> Bool {
  any parcel in @parcels { parcel.deed == deed and parcel.span.covers(station) }
}

pub spec fn Strip.is_boundary(self, station: Station) -> Bool {
  any deed: DeedId { @holds(deed, station - 0.01) != @holds(deed, station) }
}

pub spec fn Strip.hundredths_unsold(self, call: Span) -> Int { width_within(@gaps, call) }

pub spec fn Strip.hundredths_held(self, deed: DeedId) -> Int {
  @parcels.sum(parcel => if parcel.deed == deed { width_of(parcel.span) } else { 0 })
}

pub fn Strip.new(frontage: Feet) -> Strip {
  require frontage > 0
  claim result.frontage == frontage and result.parcels.is_empty()

  Strip { frontage, parcels: [], gaps: [Span { west: 0, east: frontage }] }
}

// Returns none for ground that's unsold or outside the tract.
pub fn Strip.holder(self, station: Feet) -> DeedId? {
  claim every deed: DeedId { (result == deed) == @holds(deed, station) }

  prove parcels_at(@parcels, station) <= 1
  @parcels.first_where(parcel => parcel.span.covers(station))?.deed
}

// Returns whether somebody's ground begins or ends exactly here.
pub fn Strip.has_boundary(self, station: Station) -> Bool {
  claim result == @is_boundary(station)

  @holder(station - 0.01) != @holder(station)
}

pub fn Strip.width_held(self, deed: DeedId) -> Feet {
  claim result.units == @hundredths_held(deed)

  @parcels.sum(parcel => if parcel.deed == deed { parcel.span.width() } else { 0 })
}

pub fn Strip.width_unsold(self, call: Span) -> Feet {
  claim result.units == @hundredths_unsold(call) and result >= 0

  @gaps.sum(gap => gap.overlap(call).width())
}

// Gives a deed the westernmost `amount` of the ground that's still unsold within `call`.
pub fn Strip.grant(edit self, deed: DeedId, call: Span, amount: Feet) {
  proved require 0 <= amount.units <= @hundredths_unsold(call)
  claim @frontage == old @frontage
  claim @hundredths_unsold(call) == (old self).hundredths_unsold(call) - amount.units
  claim every other: DeedId {
    @hundredths_held(other)
      == (old self).hundredths_held(other) + if other == deed { amount.units } else { 0 }
  }

  // Nobody loses ground.
  claim every other: DeedId, station: Feet {
    if (old self).holds(other, station) { @holds(other, station) }
  }

  claim every station: Feet {
    if @is_unsold(station) { (old self).is_unsold(station) }
  }

  claim every other: DeedId, station: Feet {
    if @holds(other, station) and not (old self).holds(other, station) {
      other == deed and call.covers(station) and (old self).is_unsold(station)
    }
  }

  // All that's left of the call lies east of what was granted.
  claim every given: Feet, left: Feet {
    if @holds(deed, given)
        and not (old self).holds(deed, given)
        and call.covers(left)
        and @is_unsold(left) {
      given < left
    }
  }

  (granted, remaining) = carve(@gaps, deed, call, amount)
  @parcels += granted
  @gaps = remaining
}

// Cuts `amount` out of the gaps, and returns it as parcels, along with the gaps that remain.
fn carve(gaps: [Span], deed: DeedId, call: Span, amount: Feet) -> (List<Parcel>, List<Span>) {
  proved require 0 <= amount.units <= width_within(gaps, call)
  proved require every gap in gaps { gap.west < gap.east }
  proved require are_apart_in_order(gaps)
  claim is_carving(gaps, deed, call, amount.units, result.0, result.1)
  claim are_apart_in_order(result.1) and is_westernmost(result.0, result.1, call)

  var granted = List<Parcel>(), remaining = List<Span>(), due = amount
  for index, gap in gaps {
    invariant 0 <= due.units <= width_within(gaps[index..], call)
    invariant is_carving(gaps[..index], deed, call, amount.units - due.units, granted, remaining)
    invariant are_apart_in_order(remaining) and is_westernmost(granted, remaining, call)
    invariant every done in remaining, next in index..gaps.size { done.east < gaps[next].west }
    invariant every done in granted, next in index..gaps.size { done.span.east < gaps[next].west }
    invariant if due > 0 {
      every done in remaining { not overlaps(done, call) }
    }

    available = gap.overlap(call)
    width = min(available.width(), due)
    if width == 0 {
      remaining.push(gap)
      continue
    }

    span = Span { west: available.west, east: available.west + width }
    granted.push(Parcel { deed, span })
    if gap.west < span.west { remaining.push(Span { west: gap.west, east: span.west }) }
    if span.east < gap.east { remaining.push(Span { west: span.east, east: gap.east }) }
    due -= width
  }

  (granted, remaining)
}

spec fn overlaps(gap: Span, call: Span) -> Bool {
  max(gap.west.units, call.west.units) < min(gap.east.units, call.east.units)
}

spec fn is_westernmost(granted: [Parcel], remaining: [Span], call: Span) -> Bool {
  every parcel in granted, gap in remaining {
    if overlaps(gap, call) { parcel.span.east <= gap.west }
  }
}

spec fn is_carving(
  gaps: [Span],
  deed: DeedId,
  call: Span,
  amount: Int,
  granted: [Parcel],
  remaining: [Span],
) -> Bool {
  granted.sum(parcel => width_of(parcel.span)) == amount
    and remaining.sum(gap => width_of(gap)) == gaps.sum(gap => width_of(gap)) - amount
    and width_within(remaining, call) == width_within(gaps, call) - amount
    and every station: Feet {
      parcels_at(granted, station) + gaps_at(remaining, station) == gaps_at(gaps, station)
    }
    and every parcel in granted {
      parcel.deed == deed and call.west <= parcel.span.west < parcel.span.east <= call.east
    }
    and every gap in remaining { gap.west < gap.east }
}
