import ./samples { recorded, series_from }

// The reading at 30 was missed.
fn readings() -> Recording {
  recorded(Curve { points: [0, 10, 20, 40, 50].map(x => Point { x, y: 2 * x }) })
}

test "a missed reading is an outage" {
  series = Series(readings(), 0)
  expect series.outages() == [Period { start: 20, end: 40 }]
  expect series.stretches().map(stretch => stretch.size) == [3, 2]
  expect series.covers(each(Period { start: 0, end: 20 }, Period { start: 40, end: 45 }))
  expect not series.covers(each(Period { start: 0, end: 21 }, Period { start: 10, end: 50 }))
}

test "nothing is read in an outage, or outside the record" {
  series = Series(readings(), 0)
  expect series.at(15) == 30 and series.at(40) == 80
  expect series.at(each(-1, 21, 39, 51)) is none
}

test "a longer gap can be allowed" {
  series = Series(readings(), 20)
  expect series.at(30) == 60
  expect series.outages().is_empty()
}

test "an empty record covers nothing" {
  series = series_from([])
  expect not series.covers(Period { start: 0, end: 0 })
  expect series.stretches().is_empty()
}
