fn verdict(
  expected: Int,
  measured: Int,
  background: Int = 0,
  is_disturbed: Bool = false,
) -> Verdict {
  forecast = Forecast { change: expected, largest: expected.abs(), time: 0 }
  judge(
    forecast,
    Sighting { change: measured, threshold: 5, notch: 0, background, is_disturbed },
    20,
  )
}

test "a change within the tolerance is confirmed, and one beyond it is contradicted" {
  way = each(1, -1)
  expect verdict(100 * way, each(80, 100, 120) * way) == :confirmed
  expect verdict(100 * way, 79 * way) == :contradicted(:too_little)
  expect verdict(100 * way, 121 * way) == :contradicted(:too_much)
  expect verdict(100 * way, -100 * way) == :contradicted(:wrong_way)
  expect verdict(100 * way, each(-5, 0, 5)) == :contradicted(:no_change)
}

test "a change that's lost in the noise can't be checked" {
  expect verdict(5, each(0, 5, 10)) == :uncheckable(:too_small)
  expect verdict(8, 4) == :uncheckable(:too_small)
}

test "a large step contradicts a small movement" {
  expect verdict(each(0, 5), 50) == :contradicted(:too_much)
}

test "an unsteady river excuses a difference only if it could have caused it" {
  expect verdict(100, 300, is_disturbed: true) == :uncheckable(:unsteady)
  expect verdict(100, 130, background: 15) == :uncheckable(:unsteady)
  expect verdict(100, 70, background: 15) == :contradicted(:too_little)
}
