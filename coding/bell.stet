// Range-codes a count against a bell curve.
//
// The curve's area over each count is that count's interval, and the area beyond either end goes to
// 0 or to the limit. Every count also gets a thin slice of its own, so that the most unlikely one
// can still be coded. Floats only place the curve. The intervals are worked out exactly, so no
// rounding can make two of them overlap.
//
// A Curve defines the intervals. `try_get` and `intervals` are quicker ways to the same ones.

part proofs/bell

import ./histogram { Count }
import ./range_coder { Edge, Interval, Invalid, Point, Reader, is_symbol }
import ./range_coder { point_count, rough_count }
import ./writer { Writer, bits_of, symbol }

// The slices share 2^21 points, so a surprise costs about 11 bits more than a flat code would.
const slice_bits = 21
const curve_points = point_count - (1 << slice_bits)

// A count is coded whole if its limit is below this.
pub const small_limit = 1 << slice_bits

// The curve is tabled for 16 standard deviations on each side of its mean.
const steps_per_deviation = 32
const step_count = 32 * steps_per_deviation

// A position in the table has this many bits after the point.
const fraction_bits = 32
const middle_position = (step_count / 2) << fraction_bits

// The curve is never narrower than this, since a count that's all but certain still varies.
const min_variance: F32 = 0.04

type Coarse = Int where 0 <= it < 1 << slice_bits
type NarrowCoarse = u32 where it < 1 << slice_bits

// A position in the table, with only 16 of its bits after the point.
type Position = Int where 0 <= it < step_count << 16
type NarrowPosition = u32 where it < step_count << 16

// What's expected of a count, which is somewhere from 0 to `limit`.
pub data Forecast { mean: F32, variance: F32, limit: Count }

pub inline fn put(edit writer: Writer, forecast: Forecast, count: Count) {
  require count <= forecast.limit

  claim never panics
  claim writer.symbols == (old writer).symbols + symbols_of(forecast, count)

  if forecast.limit >= small_limit { return put_large(edit writer, forecast, count) }
  curve = Curve.new(forecast)
  proof every_count_has_room(curve, count)
  writer.put(curve.edge(count), curve.edge(count + 1))
}

// What's written for a count.
pub spec fn symbols_of(forecast: Forecast, count: Count) -> List<Interval> {
  if count > forecast.limit { return [] }
  if forecast.limit < small_limit { return Curve.new(forecast).symbols_of(count) }
  shift = excess_bits(forecast.limit)
  Curve.new(forecast.coarser(shift)).symbols_of(count >> shift) + bits_of(count, shift, 0)
}

spec fn Curve.symbols_of(self, count: Int) -> List<Interval> {
  if not (0 <= count <= @limit) { return [] }
  [symbol(@edge(count), @edge(count + 1))]
}

pub fn get(edit reader: Reader, forecast: Forecast) -> Count fails Invalid {
  claim never panics
  claim terminates
  claim if succeeds { result <= forecast.limit }

  if forecast.limit >= small_limit { return get_large(edit reader, forecast) }
  Curve.new(forecast).get(edit reader)
}

// The floats that place a forecast's curve. They're slow to come, so a reader asks for them early.
pub data Placement {
  // How far each count moves a position in the table, and how far before its middle the count 0 is.
  stride: F32 = 0.0,
  shift: F32 = 0.0,
  // These two only guide a reader's first guess.
  center: F32 = 0.0,
  deviation: F32 = 0.0,
}

pub inline fn Placement.new(mean: F32, variance: F32) -> Placement {
  deviation = (variance + min_variance).sqrt()
  stride = F32(steps_per_deviation << fraction_bits) / deviation
  Placement { stride, shift: (mean + 0.5) * stride, center: mean + 0.5, deviation }
}

// The position in the table at which the count 0 begins, and how far each count moves it.
inline fn Placement.origin(self) -> Int { middle_position - @shift.to_int_clamped(0, 1 << 61) }
inline fn Placement.whole_stride(self) -> Int { @stride.to_int_clamped(0, 1 << 40) }

// A quick `get`, which guesses the count and reads it if that's right, as it nearly always is. If
// not, it reads nothing and returns none.
pub inline fn try_get(edit reader: Reader, placement: Placement, limit: Count) -> Count?
    fails Invalid {
  claim never panics
  claim if succeeds and result is some(count) { count <= limit }

  if not (1 <= limit < small_limit) { return none }
  try_count(edit reader, placement, limit, placement.guess(reader.rough_point(), limit))
}

// `try_get`, for a caller that has a guess of its own.
pub inline fn try_count(
  edit reader: Reader,
  placement: Placement,
  limit: Coarse,
  count: Coarse,
) -> Count? fails Invalid {
  require 1 <= limit, count <= limit

  spec curve = Curve.placed(placement, limit)

  claim never panics
  claim if succeeds and result is none { reader == old reader }
  claim if succeeds and result is some(found) {
    found == count and curve.was_read(count, old reader, reader)
  }

  (origin, stride) = (placement.origin(), placement.whole_stride())
  slice = u32(slice_for(limit))

  // As u64s, positions that are before the table are too large.
  left = u64.wrap(origin + count * stride)
  right = u64.wrap((origin + stride) + count * stride)
  if left >> fraction_bits >= step_count or right >> fraction_bits >= step_count { return none }

  // Points wrap at 2^32, so the last interval ends at 0.
  proof quick_edges_are_the_curves(curve, count)
  slices = u32(count) * slice
  before_left = area_at(left) +% slices
  before_right = area_at(right) +% (slices +% slice)
  start = if count == 0 { 0 } else { before_left }
  end = if count == limit { 0 } else { before_right }
  if reader.try_consume(start, end -% start) { count } else { none }
}

// `area_before`, for a position that has all of its bits and is inside the table.
inline fn area_at(position: u64) -> u32 {
  (area, rise) = steps[Int(position >> fraction_bits)]
  area +% u32.wrap((u64(rise) * (u32.wrap(position) >> 16)) >> 16)
}

// Returns the count that probably owns a rough point. Integers get there sooner than floats would.
inline fn Placement.guess(self, rough_point: Int, limit: Coarse) -> Coarse {
  claim result <= limit

  center = (@center * 256.0).to_int_clamped(0, 1 << 30) << 14
  deviation = (@deviation * 1024.0).to_int_clamped(0, 1 << 30)
  ((center + deviation * quantiles[rough_point]) >> 22).clamp(0, limit)
}

inline fn slice_for(limit: Coarse) -> Int {
  claim result >= 1 and (limit + 1) * result <= 1 << slice_bits

  (1 << slice_bits) >> u64(limit).bit_width()
}

// There are too many counts for each to have a slice, so their low bits are sent as they are. Those
// bits are almost always noise.
fn put_large(edit writer: Writer, forecast: Forecast, count: Count) {
  proved require count <= forecast.limit and forecast.limit >= small_limit

  claim never panics
  claim writer.symbols == (old writer).symbols + symbols_of(forecast, count)

  shift = excess_bits(forecast.limit)
  curve = Curve.new(forecast.coarser(shift))
  proof every_count_has_room(curve, count >> shift)
  writer.put(curve.edge(count >> shift), curve.edge((count >> shift) + 1))
  writer.put_bits(count, shift)
}

fn get_large(edit reader: Reader, forecast: Forecast) -> Count fails Invalid {
  claim never panics
  claim if succeeds { result <= forecast.limit }

  shift = excess_bits(forecast.limit)
  high = Curve.new(forecast.coarser(shift)).get(edit reader)
  count = (high << shift) + reader.get_bits(shift)
  if count > forecast.limit { fail Invalid {} }
  count
}

fn excess_bits(limit: Count) -> Int {
  claim 0 <= result <= 63 - slice_bits and limit >> result < small_limit

  u64(limit >> slice_bits).bit_width()
}

// The forecast for a count without its low bits.
fn Forecast.coarser(self, shift: Int) -> Forecast {
  require 0 <= shift < 63

  claim never panics

  scale = F32(1 << shift)
  Forecast {
    mean: (@mean + 0.5) / scale - 0.5,
    variance: @variance / (scale * scale),
    limit: @limit >> shift,
  }
}

// A forecast, laid over the table.
type Curve {
  limit: Coarse,
  slice: Int where 1 <= it <= 1 << slice_bits,
  origin: Int where -(1 << 61) <= it <= 1 << 61,
  stride: Int where 0 <= it <= 1 << 40,
  placement: Placement,
}
  claim @limit * @slice < 1 << slice_bits

inline fn Curve.new(forecast: Forecast) -> Curve {
  require forecast.limit < small_limit

  claim never panics

  Curve.placed(Placement.new(forecast.mean, forecast.variance), forecast.limit)
}

inline fn Curve.placed(placement: Placement, limit: Coarse) -> Curve {
  Curve {
    limit,
    slice: slice_for(limit),
    origin: placement.origin(),
    stride: placement.whole_stride(),
    placement,
  }
}

// Whether a reader was at a count's interval, and has moved past it.
spec fn Curve.was_read(self, count: Int, before: Reader, after: Reader) -> Bool {
  0 <= count <= @limit
    and before.is_at(@edge(count), @edge(count + 1) - @edge(count))
    and after.has_read(before, @edge(count), @edge(count + 1) - @edge(count))
}

// Returns the first point of a count's interval, which is also the end of the one before.
inline fn Curve.edge(self, count: Int) -> Edge {
  require 0 <= count <= @limit + 1

  inner = area_before(@position(count)) + count * @slice
  if count == 0 { 0 } else if count > @limit { point_count } else { inner }
}

inline fn Curve.position(self, count: Int) -> Position {
  require 0 <= count <= @limit + 1

  (@origin + count * @stride).clamp(0, (step_count << fraction_bits) - 1) >> (fraction_bits - 16)
}

// Interpolates between two steps of the table.
inline fn area_before(position: Position) -> Int {
  claim 0 <= result <= curve_points

  step = position >> 16
  Int(areas[step]) + (((Int(areas[step + 1]) - Int(areas[step])) * (position & 0xffff)) >> 16)
}

// An edge for each lane, as the area before a position in the table plus some more points. Looking
// those up is left to the range coder's loop, which has time to spare.
pub data Edges<n> { positions: [NarrowPosition; n] = [0; n], extras: [u32; n] = [0; n] }

inline fn Edges.get(self, lane: Size) -> u32 { point_at(@positions[lane], @extras[lane]) }

// Points wrap at 2^32, so the last interval ends at 0.
inline fn point_at(position: NarrowPosition, extra: u32) -> u32 {
  claim never panics

  area_at(u64(position) << (fraction_bits - 16)) +% extra
}

// Moves a lane's edge to a point if `is_wanted`, in a way that a vector can.
pub inline fn Edges.set_if(edit self, is_wanted: Bool, lane: Size, point: u32) {
  require lane < n

  @positions[lane] = if is_wanted { 0 } else { @positions[lane] }
  @extras[lane] = if is_wanted { point } else { @extras[lane] }
}

pub data Intervals<n> { starts: Edges<n>, ends: Edges<n> }

pub inline fn Intervals.get(self, lane: Size) -> Interval {
  require lane < n

  claim never panics

  between(@starts.get(lane), @ends.get(lane))
}

pub inline fn between(start: u32, end: u32) -> Interval { (u64(start), u64(end -% start)) }

// What `intervals` finds in each lane. `every_quick_interval_has_room` is about this.
pub spec fn quick_interval(mean: F32, variance: F32, limit: F32, count: F32) -> Interval {
  opaque

  (left, right) = positions_of(mean, variance, count)
  (before, through) = slices_of(to_u32(limit), to_u32(count))
  between(
    if to_u32(count) == 0 { 0 } else { point_at(left, before) },
    if to_u32(count) == to_u32(limit) { 0 } else { point_at(right, through) },
  )
}

// Returns the interval that `put` would write for each of n counts, all worked out at once. The
// counts and their limits are whole numbers, and the limits are from 1 up to `small_limit`.
//
// The intervals are only those of a Curve if none of its clamps does anything inside the table. So
// the variance can't be negative, and the mean has to be within a half of 0..=limit.
pub inline fn intervals<n>(
  means: [F32; n],
  variances: [F32; n],
  limits: [F32; n],
  counts: [F32; n],
) -> Intervals<n> {
  claim never panics
  claim every lane in 0..n {
    result.get(lane) == quick_interval(means[lane], variances[lane], limits[lane], counts[lane])
  }

  var starts = Edges<n> {}, ends = Edges<n> {}
  for lane in 0..n {
    invariant every at in 0..lane {
      (starts.positions[at], ends.positions[at])
        == positions_of(means[at], variances[at], counts[at])
    }

    (left, right) = positions_of(means[lane], variances[lane], counts[lane])
    (starts.positions[lane], ends.positions[lane]) = (left, right)
  }

  spec placed = Intervals { starts, ends }
  for lane in 0..n {
    invariant every at in lane..n {
      starts.positions[at] == placed.starts.positions[at]
        and ends.positions[at] == placed.ends.positions[at]
    }

    invariant every at in 0..lane {
      Intervals { starts, ends }.get(at)
        == quick_interval(means[at], variances[at], limits[at], counts[at])
    }

    proof the_table_starts_at_zero()
    proof unfold quick_interval(means[lane], variances[lane], limits[lane], counts[lane])
    (limit, count) = (to_u32(limits[lane]), to_u32(counts[lane]))
    (starts.extras[lane], ends.extras[lane]) = slices_of(limit, count)
    starts.set_if(count == 0, lane, 0)
    ends.set_if(count == limit, lane, 0)
  }

  Intervals { starts, ends }
}

// Returns the positions in the table at which a count begins and ends.
//
// Vectors can't multiply 64-bit integers, so they're found in F64s. They're exact wherever they're
// inside the table.
inline fn positions_of(mean: F32, variance: F32, count: F32) -> (NarrowPosition, NarrowPosition) {
  claim never panics
  claim result.0 <= result.1

  Placement { stride, shift, .. } = Placement.new(mean, variance)
  exact = F64(middle_position) - F64(shift.trunc()) + F64(count) * F64(stride.trunc())
  left = to_position(exact)

  // Only a variance that isn't a number would put the end first.
  (left, max(left, to_position(exact + F64(stride.trunc()))))
}

// Returns how many points the slices before a count have, and those with its own.
inline fn slices_of(limit: NarrowCoarse, count: NarrowCoarse) -> (u32, u32) {
  slice = u32(1 << slice_bits) >> limit.bit_width()
  (count *% slice, count *% slice +% slice)
}

inline fn to_position(exact: F64) -> NarrowPosition {
  u32((exact / F64(1 << (fraction_bits - 16))).to_int_clamped(0, (step_count << 16) - 1))
}

inline fn to_u32(whole: F32) -> NarrowCoarse {
  u32((whole + 0.5).to_int_clamped(0, small_limit - 1))
}

inline fn Curve.get(self, edit reader: Reader) -> Coarse fails Invalid {
  claim never panics
  claim if succeeds { @was_read(result, old reader, reader) }

  point = reader.point()
  var count = @placement.guess(point / (point_count / rough_count), @limit)
  var start = @edge(count), end = @edge(count + 1)
  if point < start or point >= end {
    count = @search(point, count)
    (start, end) = (@edge(count), @edge(count + 1))
  }

  reader.consume(start, end)
  count
}

// Returns the count that owns a point, by widening a range around a guess and then halving it.
fn Curve.search(self, point: Point, guess: Coarse) -> Coarse {
  require guess <= @limit

  claim never panics
  claim terminates
  claim result <= @limit and @edge(result) <= point < @edge(result + 1)

  var low: Int = guess, high = guess + 1
  while point < @edge(low) { (low, high) = (max(low - 2 * (high - low), 0), low) }

  while point >= @edge(high) {
    invariant 0 <= low < high <= @limit + 1 and @edge(low) <= point

    (low, high) = (high, min(high + 2 * (high - low), @limit + 1))
  }

  while high - low > 1 {
    invariant 0 <= low < high <= @limit + 1 and @edge(low) <= point < @edge(high)

    middle = (low + high) / 2
    if point < @edge(middle) { high = middle } else { low = middle }
  }

  low
}

// The area under the curve before each step, in points.
const areas: [u32; step_count + 1] = table_areas()

// The curve is nearly normal, and 1% of it is a much wider one, for bursts. The table is part of
// the format, so it uses only the four operations that every processor rounds alike.
fn table_areas() -> [u32; step_count + 1] {
  narrow = running_shares(64.0, 5)
  wide = running_shares(8.0, 1)
  var table = [u32(0); step_count + 1]
  for step in 0..=step_count {
    share = 0.99 * narrow[step] + 0.01 * wide[step]
    table[step] = u32((share * F64(curve_points)).to_int_clamped(0, curve_points))
  }

  table
}

// Returns the share of a Student's t curve that's before each step. Its height at z is
// 1 / (1 + z² / width), squared `squarings` times.
fn running_shares(width: F64, squarings: Int) -> List<F64> {
  var sums: List<F64> = [0.0], sum = 0.0
  for step in 0..step_count {
    z = (F64(step - step_count / 2) + 0.5) / F64(steps_per_deviation)
    var height = 1.0 / (1.0 + z * z / width)
    for _ in 0..squarings { height *= height }
    sum += height
    sums.push(sum)
  }

  sums.map(before => before / sum)
}

// The area before each step, and the rise over it.
const steps: [(u32, u32); step_count] = table_steps()

fn table_steps() -> [(u32, u32); step_count] {
  var table = [(u32(0), u32(0)); step_count]
  for step in 0..step_count { table[step] = (areas[step], areas[step + 1] - areas[step]) }
  table
}

// The inverse of `areas`: for a rough point, how many 4,096ths of a deviation it is from the mean.
const quantiles: [i16; rough_count + 1] = table_quantiles()

fn table_quantiles() -> [i16; rough_count + 1] {
  var table = [i16(0); rough_count + 1]
  per_step = 4096 / steps_per_deviation
  for index in 0..table.size {
    area = (2 * min(index, rough_count - 1) + 1) * curve_points / (2 * rough_count)
    step = areas.partition_point(before => before <= area) - 1
    fraction = per_step * (area - areas[step]) / steps[step].1
    table[index] =
      i16.of(per_step * (step - step_count / 2) + fraction) else panic("it's within 8 deviations")
  }

  table
}
