// The lemmas behind bell.stet's claims.

part of bell

// However the curve was placed, every count has an interval of its own to be coded by.
pub proof fn every_count_has_room(curve: Curve, count: Coarse) {
  require count <= curve.limit

  claim curve.edge(count) < curve.edge(count + 1)

  area_rises(curve.position(count), curve.position(count + 1))
}

// So does every count whose interval is worked out side by side with others, whatever the floats.
pub proof fn every_quick_interval_has_room(mean: F32, variance: F32, limit: Count, count: Count) {
  require 1 <= limit < small_limit, count <= limit

  spec found = quick_interval(mean, variance, F32(limit), F32(count))

  claim is_symbol(found.0, found.1)

  (left, right) = positions_of(mean, variance, F32(count))
  slice = slice_for(limit)
  prove to_u32(F32(limit)) == limit and to_u32(F32(count)) == count
  prove 0 <= count * slice and count * slice + slice <= 1 << slice_bits
  prove count == limit or count * slice + slice < 1 << slice_bits
  prove slices_of(u32(limit), u32(count)) == (u32(count * slice), u32(count * slice + slice)) by {
    cases u64(limit).bit_width()
  }

  area_rises(left, right)
  area_at_is_area_before(left << 16)
  area_at_is_area_before(right << 16)
  unfold quick_interval(mean, variance, F32(limit), F32(count))
}

pub proof fn the_table_starts_at_zero() { claim point_at(0, 0) == 0 }

proof fn area_rises(a: Position, b: Position) {
  require a <= b

  claim 0 <= area_before(a) <= area_before(b) <= curve_points

  table_rises(a >> 16, (a >> 16) + 1)
  table_rises(b >> 16, (b >> 16) + 1)
  if a >> 16 < b >> 16 { table_rises((a >> 16) + 1, b >> 16) }
}

proof fn table_rises(from: Size, to: Size) {
  require from <= to <= step_count

  claim areas[from] <= areas[to] <= curve_points

  prove every step in 0..step_count { areas[step] <= areas[step + 1] <= curve_points }

  if from < to { table_rises(from, to - 1) }
}

proof fn steps_match_areas(step: Size) {
  require step < step_count

  claim steps[step].0 == areas[step] and steps[step].1 == areas[step + 1] - areas[step]
}

proof fn area_at_is_area_before(position: Int) {
  require 0 <= position < step_count << fraction_bits

  claim area_at(u64(position)) == area_before(position >> 16)

  steps_match_areas(position >> fraction_bits)
}

proof fn quick_edges_are_the_curves(curve: Curve, count: Coarse) {
  spec left = curve.origin + count * curve.stride
  spec right = left + curve.stride

  require count <= curve.limit, left >= 0, right < step_count << fraction_bits

  claim count == 0 or curve.edge(count) == area_at(u64(left)) + count * curve.slice
  claim count == curve.limit
    or curve.edge(count + 1) == area_at(u64(right)) + count * curve.slice + curve.slice
  claim curve.edge(count) < curve.edge(count + 1)
  claim 0 <= count * curve.slice <= curve.limit * curve.slice
  claim count == curve.limit or curve.edge(count + 1) < point_count

  area_at_is_area_before(left)
  every_count_has_room(curve, count)
}
