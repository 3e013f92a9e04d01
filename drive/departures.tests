import ../tests/plain_compare

const quiet = [Zone { force: 0.0, drift: 0.0 }; zone_count]

test "neighboring zones join, but not across a gap, a change of sign or the end of a phase" {
  var measured = quiet
  for (at, force) in [(2, -6.0), (3, -7.0), (4, -9.0), (5, -8.0), (7, -6.5), (8, 5.5)] {
    measured[at].force = force
  }

  measured[4].drift = 4.0
  measured[19].drift = -3.5
  expect find(measured, -6.0, Tolerances {}).map(d => ("{d.difference}", d.from, d.to, d.amount))
    == [
      ("quicker drive", 0, 100, 6.0),
      ("force low in the catch", 10, 15, 6.0),
      ("force low in the leg drive", 15, 30, 9.0),
      ("late in the leg drive", 20, 25, 4.0),
      ("force low in the leg drive", 35, 40, 6.5),
      ("force high in the leg drive", 40, 45, 5.5),
      ("early in the finish", 95, 100, 3.5),
    ]
}

test "a difference that equals its tolerance isn't a departure" {
  sign = each(-1.0, 1.0)
  measured = [Zone { force: 5.0 * sign, drift: 3.0 * sign }; zone_count]
  expect find(measured, 5.0 * sign, Tolerances {}) == []
}

test "each zone is in one departure for each fault that it has" (
  values: [(i8, i8); 20],
  force: u8,
  drift: u8,
) {
  var measured = quiet
  for at, (a, b) in values { measured[at] = Zone { force: F64(a), drift: F64(b) } }
  found = find(measured, 0.0, Tolerances { force: F64(force), drift: F64(drift) })
  for at, (a, b) in values {
    phase: Phase = if at < 3 {
      :catch
    } else if at < 10 {
      :legs
    } else if at < 15 {
      :body
    } else {
      :finish
    }

    var expected = List<Difference>()
    if Int(a) > Int(force) { expected.push(:during(phase, :force_high)) }
    if Int(a) < -Int(force) { expected.push(:during(phase, :force_low)) }
    if Int(b) > Int(drift) { expected.push(:during(phase, :late)) }
    if Int(b) < -Int(drift) { expected.push(:during(phase, :early)) }
    here = found.filter(d => d.from <= 5 * at < d.to).map(d => d.difference)
    expect here.size == expected.size and expected.all(difference => here.has(difference))
  }
}

test "the departures are the plain version's" (values: [(i8, i8); 20], time: i8, limit: u8) {
  var measured = quiet
  for at, (a, b) in values { measured[at] = Zone { force: F64(a), drift: F64(b) } }
  tolerances = Tolerances { force: F64(limit % 32), drift: F64(limit / 32) }
  expect find(measured, F64(time), tolerances)
    == plain_compare.departures(measured, F64(time), tolerances)
}
