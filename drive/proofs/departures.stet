// Why the masks in departures.stet find each stretch that's outside a tolerance.
part of departures

spec fn value_at(measured: [Zone; zone_count], place: Int) -> F64 {
  if not (0 <= place < 2 * zone_count) { return 0.0 }
  if place % 2 == 0 { measured[place / 2].force } else { measured[place / 2].drift }
}

spec fn are_values_of(values: [F64; 64], measured: [Zone; zone_count]) -> Bool {
  every k in 0..64 { identical(values[k], value_at(measured, k)) }
}

spec fn Marks.are_for(self, values: [F64; 64], tolerances: Tolerances) -> Bool {
  every k in 0..64 {
    has_bit(@outside, k)
        == (values[k].abs() > if k % 2 == 0 { tolerances.force } else { tolerances.drift })
      and has_bit(@high, k) == (values[k] > 0.0)
  }
}

spec fn begins_phase(zone: Int) -> Bool { zone == 0 or zone == 3 or zone == 10 or zone == 15 }

spec fn phase_of(zone: Int) -> Phase {
  if zone < 3 { :catch } else if zone < 10 { :legs } else if zone < 15 { :body } else { :finish }
}

spec fn Marks.joins(self, place: Int) -> Bool {
  has_bit(@outside, place)
    and has_bit(@outside, place - 2)
    and has_bit(@high, place) == has_bit(@high, place - 2)
    and not begins_phase(place / 2)
}

spec fn Marks.are_joined(self) -> Bool {
  (every k in 0..64 { has_bit(@goes_on, k) == @joins(k) })
    and (every k in 2 * zone_count..64 { not has_bit(@outside, k) })
}

spec fn Marks.starts_at(self, place: Int) -> Bool {
  has_bit(@outside, place) and not has_bit(@goes_on, place)
}

spec fn Marks.fault_at(self, place: Int) -> Fault {
  if place % 2 == 0 {
    if has_bit(@high, place) { :force_high } else { :force_low }
  } else {
    if has_bit(@high, place) { :late } else { :early }
  }
}

// The marks go on from a place for this many zones, and no more.
spec fn Marks.last_for(self, place: Int, count: Int) -> Bool {
  1 <= count <= 7
    and place / 2 + count <= zone_count
    and (every k in 1..count { @joins(place + 2 * k) })
    and not @joins(place + 2 * count)
}

spec fn Marks.span(self, found: Departure, place: Int, values: [F64; 64]) -> Bool {
  count = found.to / 5 - place / 2
  0 <= place < 2 * zone_count
    and found.difference == :during(phase_of(place / 2), @fault_at(place))
    and found.from == 5 * (place / 2)
    and found.to == 5 * (place / 2 + count)
    and @last_for(place, count)
    and (every k in 0..count { not (values[place + 2 * k].abs() > found.amount) })
    and (any k in 0..count { values[place + 2 * k].abs() == found.amount })
}

proof fn bit_of_continued(outside: u64, high: u64, k: Int) {
  require 0 <= k < 64
  claim has_bit(continued(outside, high), k)
    == (has_bit(outside, k)
      and has_bit(outside, k - 2)
      and has_bit(high, k) == has_bit(high, k - 2)
      and not begins_phase(k / 2)) by bits
}

proof fn are_joined_if_made(
  marks: Marks,
  values: [F64; 64],
  measured: [Zone; zone_count],
  tolerances: Tolerances,
) {
  require marks.are_for(values, tolerances), are_values_of(values, measured)
  require marks.goes_on == continued(marks.outside, marks.high)
  claim marks.are_joined()

  prove every k in 0..64 { has_bit(marks.goes_on, k) == marks.joins(k) } by {
    bit_of_continued(marks.outside, marks.high, k)
  }
}

proof fn stretch_ends(marks: Marks, place: Int, further: Int) {
  require marks.are_joined(), 0 <= place < 2 * zone_count
  require further == masks.first_set_bit(~(marks.goes_on >> (place + 2)) & every_zone)
  claim further >= 0 and further % 2 == 0 and marks.last_for(place, further / 2 + 1)

  ends = ~(marks.goes_on >> (place + 2)) & every_zone
  prove every k in 0..64 {
    has_bit(ends, k) == (k % 2 == 0 and not marks.joins(place + 2 + k))
  }

  zone = place / 2
  end = if zone < 3 { 3 } else if zone < 10 { 10 } else if zone < 15 { 15 } else { 20 }
  prove not marks.joins(place + 2 * (end - zone))
}

proof fn is_real_if_marked(
  found: Departure,
  place: Int,
  marks: Marks,
  values: [F64; 64],
  measured: [Zone; zone_count],
  extra_time: F64,
  tolerances: Tolerances,
) {
  require marks.are_for(values, tolerances), are_values_of(values, measured), marks.are_joined()
  require marks.starts_at(place), marks.span(found, place, values)
  claim is_real(found, measured, extra_time, tolerances) and found.rank() == place

  (first, end) = (place / 2, found.to / 5)
  (phase, fault) = (phase_of(first), marks.fault_at(place))
  side = place % 2
  prove side == Int(fault is :early | :late)
  prove every at in 0..zone_count {
    has_fault(measured[at], fault, tolerances)
        == (has_bit(marks.outside, 2 * at + side) and marks.fault_at(2 * at + side) == fault)
      and identical(amount_of(measured[at], fault), values[2 * at + side].abs())
  }

  prove every at in first + 1..end { marks.joins(2 * at + side) }

  prove every at in first..end {
    has_bit(marks.outside, 2 * at + side)
      and marks.fault_at(2 * at + side) == fault
      and phase_of(at) == phase
  }

  prove phase_of(end - 1) == phase and not marks.joins(2 * end + side) and not marks.joins(place)
  prove every at in first..end { amount_of(measured[at], fault) <= found.amount } by {
    prove not (values[place + 2 * (at - first)].abs() > found.amount)
  }
}

// A marked place is a start, or else goes on from one that the same departure reports.
proof fn is_reported(
  found: [Departure],
  zone: Int,
  fault: Fault,
  marks: Marks,
  values: [F64; 64],
  measured: [Zone; zone_count],
  extra_time: F64,
  tolerances: Tolerances,
) {
  require marks.are_for(values, tolerances), are_values_of(values, measured), marks.are_joined()
  require 0 <= zone < zone_count
  require every one in found { is_real(one, measured, extra_time, tolerances) }
  require every k in 0..64 {
    if marks.starts_at(k) {
      any one in found { one.rank() == k }
    }
  }

  decreases zone
  claim if has_fault(measured[zone], fault, tolerances) {
    any one in found { one.reports(zone, fault) }
  }

  if not has_fault(measured[zone], fault, tolerances) { return }
  place = 2 * zone + Int(fault is :early | :late)
  if not marks.starts_at(place) {
    is_reported(found, zone - 1, fault, marks, values, measured, extra_time, tolerances)
  }
}

proof fn is_empty_if_all_is_well(
  found: [Departure],
  measured: [Zone; zone_count],
  extra_time: F64,
  tolerances: Tolerances,
) {
  require every one in found { is_real(one, measured, extra_time, tolerances) }
  require if extra_time.abs() > tolerances.time { found.size > 0 }
  require every at in 0..zone_count, fault: Fault {
    if has_fault(measured[at], fault, tolerances) {
      any one in found { one.reports(at, fault) }
    }
  }

  claim (found.size == 0)
    == not (extra_time.abs() > tolerances.time or any zone in measured {
      zone.force.abs() > tolerances.force or zone.drift.abs() > tolerances.drift
    })

  prove every at in 0..zone_count {
    (measured[at].force.abs() > tolerances.force or measured[at].drift.abs() > tolerances.drift)
      == (has_fault(measured[at], :force_high, tolerances)
        or has_fault(measured[at], :force_low, tolerances)
        or has_fault(measured[at], :early, tolerances)
        or has_fault(measured[at], :late, tolerances))
  }

  if found.size > 0 {
    prove is_real(found[0], measured, extra_time, tolerances)
    if found[0].difference is :during(_, fault) {
      prove has_fault(measured[found[0].from / 5], fault, tolerances)
    }
  }
}

proof fn needs_drift(
  one: Departure,
  measured: [Zone; zone_count],
  extra_time: F64,
  tolerances: Tolerances,
) {
  require is_real(one, measured, extra_time, tolerances),
    every zone in measured { zone.drift == 0.0 }
  claim one.difference is not :during(_, :early | :late)
}

pub proof fn drift_decides_timing(
  measured: [Zone; zone_count],
  extra_time: F64,
  other: [Zone; zone_count],
  other_time: F64,
  tolerances: Tolerances,
) {
  spec (ours, theirs) =
    (find(measured, extra_time, tolerances), find(other, other_time, tolerances))

  require every at in 0..zone_count { identical(measured[at].drift, other[at].drift) }

  claim has_timing_of(ours, theirs)

  prove every one in theirs {
    if one.difference is :during(_, :early | :late) { ours.has(one) }
  } by {
    prove is_real(one, measured, extra_time, tolerances)
    is_listed(one, ours, measured, extra_time, tolerances)
  }
}

// Only one real departure can report a zone's fault.
proof fn is_listed(
  real: Departure,
  found: [Departure],
  measured: [Zone; zone_count],
  extra_time: F64,
  tolerances: Tolerances,
) {
  require real.difference is :during(_, _), is_real(real, measured, extra_time, tolerances)
  require every one in found { is_real(one, measured, extra_time, tolerances) }
  require every at in 0..zone_count, fault: Fault {
    if has_fault(measured[at], fault, tolerances) {
      any one in found { one.reports(at, fault) }
    }
  }

  claim found.has(real)
}
