import ./exceedances
import ./helpers { Airport, Few, drawn_counts, hours_of }

test "a capacity that obeys the rules is recovered exactly" {
  capacity = estimate(Airport.straight.year(), 99)
  expect capacity.envelope.table.departures == List.filled_by(51, arrivals => 60 - arrivals)
  expect capacity.curve.largest_gap(capacity.envelope.table) < 0.5
}

test "an airport that's limited to 20 movements isn't promised 21" {
  hours = hours_of(List.filled_by(8760, hour => (hour % 21, 20 - hour % 21)))
  expect estimate(hours, 99).envelope.table.departures
    == List.filled_by(21, arrivals => 20 - arrivals)
}

test "an airport that's limited to 40 departures isn't promised 41" {
  counts = List<(Count, Count)>.filled_by(720, hour => (hour % 11, 40)) + List.filled(8040, (0, 40))
  expect estimate(hours_of(counts), 99).envelope.table.departures == List.filled(11, 40)
}

type Step = Int where 0 <= it <= 3
type Doublings = Int where 0 <= it <= 11
type Crowds = List<Doublings> where 1 <= it.size <= 40

// Each arrival count has from one to thousands of hours at the limit, and too many to leave above.
test "a straight limit that's reached at every arrival count is the table" (
  fewest: u8,
  last_row: u8,
  step: Step,
  crowds: Crowds,
) {
  cover: Cover = each(99, 100)
  spare = if cover == 100 { 0 } else { crowds.sum(doublings => 1 << doublings) / 50 + 1 }
  limits = List.filled_by(crowds.size, at => last_row + step * (crowds.size - 1 - at))

  var counts = List<(Count, Count)>()
  for at, doublings in crowds {
    counts.grow_by((1 << doublings) + spare, (fewest + at, limits[at]))
  }

  expect estimate(hours_of(counts), cover).envelope.table.departures == limits
}

test "a curved capacity is followed as closely as whole steps allow" {
  capacity = estimate(Airport.curved.year(), 99)
  expect capacity.curve.largest_gap(capacity.envelope.table) < 4.0
}

// Returns the rows for 0, 10, 20, 30, 40 and 50 arrivals.
fn every_tenth_row(airport: Airport) -> List<Int> {
  envelope = estimate(airport.year(), 99).envelope
  List.filled_by(6, tens => envelope.limit(10 * tens))
}

test "a capacity that falls by a fraction gets the whole steps on either side of it" {
  expect every_tenth_row(:slight) == [48, 48, 48, 48, 48, 48]  // Really 50 to 45.
  expect every_tenth_row(:half) == [60, 50, 40, 35, 35, 35]    // Really 50 to 25.
  expect every_tenth_row(:steep) == [100, 80, 60, 45, 35, 25]  // Really 90 to 15.
}

test "the README's example of what whole steps cost" {
  hours = hours_of(List.filled_by(8760, hour => (hour % 61, 70 - hour % 61 / 2)))
  envelope = estimate(hours, 99).envelope
  expect (envelope.limit(0), envelope.limit(60)) == (85, 55)
}

test "a capacity that's level and then steep gets a table that's nearly level" {
  // It's really 50, 50, 50, 50, 30, 10, but no convex table can bend that way.
  expect every_tenth_row(:level_then_steep) == [54, 49, 49, 49, 49, 49]
}

// The hours that may be above the table gather at its corners, so it can dip a little there.
test "no row is more than three departures below the true capacity" {
  airport = each(Airport.all)
  for arrivals, row in estimate(airport.year(), 99).envelope.table.departures {
    expect F64(row) >= airport.capacity(F64(arrivals)) - 3.0
  }
}

// Without fitting a curve, tries each table that falls by `step + 1` as far as a corner, and then
// by `step`. Returns the least sum of rows among those that leave at most 87 of the hours above.
fn best_total(hours: [Hour]) -> Int {
  var best = Int.max_value()
  for step in 0..=2 {
    for corner in 0..50 {
      rows = List.filled_by(51, arrivals => step * (50 - arrivals) + max(corner - arrivals, 0))
      var excesses = hours.map(hour => hour.departures - rows[hour.arrivals])
      excesses.sort_by_int(excess => -excess)
      best = min(best, rows.sum(row => max(row + excesses[87], 0)))
    }
  }

  best
}

test "on average, a row is within one departure of the best table that a search finds" {
  hours = each(Airport.all).year()
  expect estimate(hours, 99).envelope.table.departures.sum() - best_total(hours) <= 51
}

// Tries each straight table that starts no higher than the envelope, and expects that those which
// are lower somewhere and higher nowhere don't meet the cover.
fn check_unbeaten(hours: [Hour], cover: Cover) {
  envelope = estimate(hours, cover).envelope
  Span { first, last } = strays.usual_span(hours)
  rows = List.filled_by(last - first + 1, at => envelope.limit(first + at))
  for step in 0..=if first == last { 0 } else { rows[0] / (last - first) } {
    for top in step * (last - first)..=rows[0] {
      savings = List.filled_by(rows.size, at => rows[at] - (top - step * at))
      if savings.any(saving => saving < 0) or savings.sum() == 0 { continue }
      covered =
        hours.count(hour => hour.departures <= top - step * (min(hour.arrivals, last) - first))
      expect covered * 10_000 < hours.size * cover.units
    }
  }
}

test "no straight table that meets the cover is lower somewhere and higher nowhere" (
  numbers: [u16; 31],
  size: Few,
  base: Few,
  cover: Cover,
) {
  check_unbeaten(hours_of(drawn_counts(numbers[..size + 1], base + 2)), each(cover, 100))
}

test "no straight table beats a month at any airport, with stray counts on either side" (
  airport: Airport,
  month: u8,
  drawn: [(u8, u8)?; 4],
  cover: Cover,
) {
  set_time_limit(120s)
  days = airport.year()[24 * Int(month)..][..720].filter(hour => hour.arrivals >= 20)
  odd = drawn.filter_map(stray => stray).map(stray => (Count(stray.0 % 100), Count(stray.1 % 100)))
  check_unbeaten(days + hours_of(odd), each(cover, 99, 100))
}

// Returns the most that adding the `freaks` moves any row of the table for these hours.
fn largest_shift(hours: [Hour], freaks: [(Count, Count)], cover: Cover) -> Int {
  before = estimate(hours, cover).envelope
  after = estimate(hours + hours_of(freaks), cover).envelope
  hours.map(hour => (after.limit(hour.arrivals) - before.limit(hour.arrivals)).abs()).max()
    else panic("there is an hour")
}

test "one hour with 100 arrivals doesn't move a year's rows" {
  expect largest_shift(Airport.half.year(), [(100, 10)], each(99, 100)) == 0
}

test "quiet hours with stray arrival counts don't move any airport's rows" {
  freaks: List<(Count, Count)> =
    each([(60, 0)], [(9999, 0)], List.filled_by(10, at => (100 + 37 * at, at)))

  expect largest_shift(each(Airport.all).year(), freaks, 99) == 0
}

test "quiet far-off hours don't tilt the table in a short file, or when too common to be stray" {
  expect largest_shift(Airport.flat.year()[..48], [(500, 10)], 99) == 0
  expect largest_shift(Airport.flat.year(), List.filled(100, (999, 0)), 99) == 0
}

// These use up some of the 87 hours that may be above the table, so it has to move a little.
test "a few impossibly busy hours move no row by more than two departures" {
  freaks: List<(Count, Count)> = [(0, 9999), (25, 400), (50, 90), (100, 200), (9999, 20)]
  expect largest_shift(each(Airport.all).year(), freaks, 99) <= 2
}

test "mistyped hours are listed, and not taken for the capacity" {
  (size, freaks): (Size, List<(Count, Count)>) = each(
    (720, [(0, 400)]),
    (168, [(10, 400)]),
    (168, [(50, 60)]),
    (8760, List.filled(80, (0, 999))),
  )

  hours = Airport.straight.year()[..size] + hours_of(freaks)
  envelope = estimate(hours, 99).envelope
  expect (envelope.limit(0), envelope.limit(25), envelope.limit(50)) == (60, 35, 10)
  expect exceedances.find(hours, envelope.table).size == freaks.size
}

test "an hour when a busy airport was closed doesn't move its rows" {
  days = each(Airport.all).year().filter(hour => hour.arrivals >= 20)
  expect largest_shift(days, [(0, 0)], each(99, 100)) == 0
}

test "stray counts get rows, and are covered like any other hour" {
  days = Airport.straight.year().filter(hour => hour.arrivals >= 20)
  capacity = estimate(days + hours_of([(0, 40), (70, 10)]), 100)
  expect capacity.envelope.table.departures
    == List.filled_by(71, arrivals => max(60 - arrivals, 10))
  expect capacity.curve.start == 20 and capacity.curve.heights.size == 31
}

test "a busy hour with few arrivals bends the table if it has to be covered, and not otherwise" {
  days = Airport.straight.year().filter(hour => hour.arrivals >= 20)
  expect largest_shift(days, [(0, 90)], 99) == 0
  envelope = estimate(days + hours_of([(0, 90)]), 100).envelope
  expect (envelope.limit(0), envelope.limit(30), envelope.limit(40)) == (90, 30, 20)
}

test "one mistyped hour doesn't make departure rushes lift the whole table" {
  days = Airport.flat.year().filter(hour => hour.arrivals >= 20)
  (rushes, cover): (Size, Cover) = each((36, 99), (20, 99.9))
  hours = days + hours_of(List.filled(rushes, (2, 80)) + [(30, 300)])
  envelope = estimate(hours, cover).envelope
  expect (envelope.limit(2), envelope.limit(30), envelope.limit(50)) == (80, 40, 40)
}

// Returns the table's mean over the arrival counts that occur in `hours`.
fn mean_row(envelope: Envelope, hours: [Hour]) -> F64 {
  counts = Set.of(hours.map(hour => hour.arrivals)).keys()
  F64(counts.sum(arrivals => envelope.limit(arrivals))) / F64(counts.size)
}

// Each freak picks an hour to share an arrival count with, and has an extra digit of departures.
type Mistyped = Int where 400 <= it <= 9999
type Freaks = List<(u16, Mistyped)> where it.size <= 3

// Expects that the freaks, which the cover can leave out, raise the mean of the table's rows for
// the `usual` hours by 1.5 at most. The table that covers all of the `others` is one answer.
fn check_freaks_ignored(usual: [Hour], others: [Hour], freaks: Freaks, cover: Cover) {
  hours = others + hours_of(freaks.map(freak => (usual[freak.0 % usual.size].arrivals, freak.1)))
  expect freaks.size <= allowed_above(hours.size, cover)
  expect mean_row(estimate(hours, cover).envelope, usual)
    <= mean_row(estimate(others, 100).envelope, usual) + 1.5
}

test "mistyped hours that the cover can leave out don't raise the table" (
  airport: Airport,
  freaks: Freaks,
  pick: u8,
) {
  set_time_limit(120s)
  files: List<(Size, Cover)> = [(168, 98), (336, 99), (720, 99), (3000, 99.9)]
  (size, cover) = files[pick % files.size]
  hours = copy airport.year()[..size]
  check_freaks_ignored(hours, hours, freaks, cover)
}

test "mistyped hours don't raise a table that has to reach departure rushes, stray or not" (
  airport: Airport,
  rush: (u8, u8),
  rushes: u8,
  freaks: Freaks,
  is_strict: Bool,
) {
  set_time_limit(120s)
  days = airport.year().filter(hour => hour.arrivals >= 20)
  others = days + hours_of(List.filled(rushes % 50, (rush.0 % 11, rush.1)))
  check_freaks_ignored(days, others, freaks, if is_strict { 99.9 } else { 99 })
}

// A generated test found this case.
test "one mistyped hour doesn't raise a week whose capacity is level and then steep" {
  week = copy Airport.level_then_steep.year()[..168]
  check_freaks_ignored(week, week, [(0, 400)], 98)
}

// A generated test found this case.
test "one mistyped hour doesn't raise a curved year of busy hours, at a cover of 99.9" {
  days = Airport.curved.year().filter(hour => hour.arrivals >= 20)
  check_freaks_ignored(days, days, [(0, 400)], 99.9)
}

type FarOff = Int where 60 <= it <= 999

// Expects that the `quiet` hours raise the table's mean row by 1.5 at most. The table without them,
// carried on level, is one answer.
fn check_quiet_ignored(usual: [Hour], quiet: [(Count, Count)], cover: Cover) {
  hours = usual + hours_of(quiet)
  without = estimate(usual, cover).envelope.extended(Span.of_hours(hours))
  expect mean_row(estimate(hours, cover).envelope, hours) <= mean_row(without, hours) + 1.5
}

test "quiet hours with far-off arrival counts don't raise the table, up to a tenth of all" (
  airport: Airport,
  far_off: [(FarOff, u8); 2],
  pick: u8,
  is_strict: Bool,
) {
  set_time_limit(120s)
  sizes = [48, 96, 720]
  size = sizes[pick % sizes.size]
  var quiet = List<(Count, Count)>()
  for (arrivals, repeats) in far_off { quiet.grow_by(repeats % (size / 20 + 1), (arrivals, 0)) }
  check_quiet_ignored(airport.year()[..size], quiet, if is_strict { 99 } else { 90 })
}

// A generated test found this case.
test "one quiet far-off hour doesn't raise two days whose capacity is level and then steep" {
  check_quiet_ignored(Airport.level_then_steep.year()[..48], [(68, 0)], 90)
}

// Returns the envelope at a cover that lets just this many hours be above it.
fn envelope_allowing(hours: [Hour], allowed: Size) -> Envelope {
  var cover: Cover = 100
  while allowed_above(hours.size, cover) < allowed { cover -= 0.01 }
  expect allowed_above(hours.size, cover) == allowed
  estimate(hours, cover).envelope
}

// Expects that the `far` hours raise the mean of the other rows only by using up allowed hours, and
// not at all if the table without them covers them. That goes for all of those rows, and for just
// the ones that have hours.
fn check_strays_cost(usual: [Hour], far: [(Count, Count)], allowed: Size) {
  span = Span.of_hours(usual)
  hours = usual + hours_of(far)
  expect strays.usual_span(hours) == span

  var without = envelope_allowing(usual, allowed)
  if far.any(stray => stray.1 > without.limit(span.last)) {
    without = envelope_allowing(usual, allowed - far.size)
  }

  envelope = envelope_allowing(hours, allowed)
  expect envelope.table.departures[..without.table.departures.size].sum()
    <= without.table.departures.sum()
  expect mean_row(envelope, usual) <= mean_row(without, usual)
}

type Slips = List<(FarOff, u8)> where 1 <= it.size <= 3

test "stray hours with too many arrivals cost the other rows no more than an allowed hour each" (
  airport: Airport,
  day: u8,
  slips: Slips,
  spare: Few,
  has_gaps: Bool,
) {
  set_time_limit(120s)
  month = airport.year()[24 * Int(day)..][..720]
  usual = month.filter(hour => not has_gaps or hour.arrivals % 10 < 7)
  far = slips.map(slip => (Count(slip.0), Count(slip.1 % 70)))
  check_strays_cost(usual, far, far.size + spare)
}

// A generated test found this case.
test "two equal strays cost a month with gaps in its arrivals no more than two allowed hours" {
  month = Airport.straight.year()[24 * 107..][..720].filter(hour => hour.arrivals % 10 < 7)
  check_strays_cost(month, [(60, 19), (60, 19)], 5)
}

test "a busy stray is left out beside other odd hours" {
  (odd, allowed): (List<(Count, Count)>, Size) = each(
    // The cover can only leave out one of the strays.
    ([(50, 0), (40, 13)], 1),
    // If the quiet strays used up allowed hours, the freaks would have to be covered.
    (List<(Count, Count)>.filled(5, (0, 400)) + [(50, 0), (50, 0), (50, 0), (40, 13)], 6),
    // Those with 40 arrivals are only stray once the last one is gone.
    (List<(Count, Count)>.filled(7, (40, 13)) + [(300, 0)], 8),
  )

  rows: List<Int> = [18, 16, 15, 14, 13, 12, 11]
  usual = List<(Count, Count)>.filled_by(720, hour => (hour % 7, rows[hour % 7]))
  expect envelope_allowing(hours_of(usual + odd), allowed).table.departures[..7] == rows
}

test "the table runs from the fewest arrivals to the most, with no gaps" {
  envelope = estimate(hours_of([(34, 12), (30, 20)]), 100).envelope
  expect envelope.table.fewest_arrivals == 30 and envelope.table.departures == [20, 16, 14, 13, 12]
}

test "one hour is its own table" {
  (arrivals, departures) = (each(0, 7, 9999), each(0, 7, 9999))
  envelope = estimate(hours_of([(arrivals, departures)]), each(0.01, 99, 100)).envelope
  expect envelope.table.fewest_arrivals == arrivals and envelope.table.departures == [departures]
}
