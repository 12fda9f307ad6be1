import ./card { Stitch }

fn row(number: Int) -> Row {
  turned = Stitch { yarn: :c4, lean: :rising }
  Row {
    number,
    stitches: [turned, turned, Stitch { yarn: :g3, lean: :level }, turned],
    place: none,
  }
}

test "rows are strummed down and up by turns" {
  expect plucks(row(1), 2.0).map(pluck => pluck.delay) == [0.0, 0.5, 1.0, 1.5]
  expect plucks(row(2), 2.0).map(pluck => pluck.delay) == [1.5, 1.0, 0.5, 0.0]
}

test "a resting card is quieter, but still heard" {
  expect plucks(row(1), 2.0).map(pluck => pluck.loudness) == [1.0, 1.0, 0.45, 1.0]
}

test "each card is plucked in its own place, from left to right" {
  strummed = plucks(row(each(1, 2)), 2.0)
  expect strummed.map(pluck => pluck.card) == [0, 1, 2, 3]
  expect strummed.map(pluck => pluck.pan.to_fixed(2)) == ["-0.45", "-0.15", "0.15", "0.45"]
}
