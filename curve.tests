test "a curve is within its tolerance of every rule, and never turns back" (
  arrivals: List<(Int, u8)>,
  tolerance: u8,
  others: List<Int>,
) {
  priorities = arrivals.map(arrival => arrival.0).sorted().reversed()
  var rows = List<Int>()
  for (_, skipped) in arrivals { rows.push((rows.last() else -1) + 1 + skipped) }
  curve = Curve.fit(priorities, rows, tolerance)

  for index, priority in priorities {
    band = curve.band_for(priority)
    expect band.first - tolerance <= rows[index] <= band.last + tolerance
  }

  tried = priorities + others + [Int.min_value(), Int.max_value()]
  expect tried.sorted().reversed().map(priority => curve.band_for(priority).middle()).is_sorted()
}

test "a priority that many rules have gets a band of rows" {
  curve = Curve.fit([24, 24, 24, 16, 16, 8], [0, 10, 20, 30, 40, 50], tolerance: 0)
  expect curve.band_for(24) == Band { first: 0, last: 20 }
  expect curve.band_for(20) == Band { first: 25, last: 25 }
}
