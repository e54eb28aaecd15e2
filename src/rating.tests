fn setting(opening: Amount, rows: [(Int, Int)]) -> Setting {
  Setting { opening, flow_by_level: Curve { points: rows.map(((x, y)) => Point { x, y }) } }
}

// The widest opening is rated only from level 105 up.
fn ragged() -> Rating {
  Rating {
    settings: [
      setting(0, [(100, 0), (110, 0)]),
      setting(10, [(100, 200), (110, 300)]),
      setting(20, [(105, 450), (110, 560)]),
    ],
  }
}

test "a table's own rows are given back exactly" {
  expect ragged().flow(10, 100) == 200
  expect ragged().flow(20, 110) == 560
}

test "flow is interpolated by opening and by level" {
  expect ragged().flow(10, 105) == 250
  expect ragged().flow(5, 100) == 100
  expect ragged().flow(15, 105) == 350
}

test "there is no flow beyond the table" {
  expect ragged().flow(each(-1, 21), 107) is none
  expect ragged().flow(each(0, 5, 10), each(99, 111)) is none
  expect Rating { settings: [] }.flow(0, 0) is none
}

test "a corner that the table leaves out isn't filled in" {
  expect ragged().flow(10, 104) == 240
  expect ragged().flow(11, 104) is none
}
