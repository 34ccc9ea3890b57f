fn point(tops: [Int], bottom: Int) -> Point {
  Point { tops: tops.map(top => Integer.from_int(top)), bottom: Integer.from_int(bottom) }
}

test "a form has a value at a point, and a slope along a direction" {
  form =
    Form.of([Nat.from_u64(2), Nat.from_u64(3)]).scaled(Integer.from_int(10), Integer.from_int(-7))
  expect form.at(point([1, -4], 2)).to_int() == 20 - 120 - 14
  expect form.at(Point.origin(2)).to_int() == -7
  expect form.negated().at(Point.axis(2, 1)).to_int() == -30
  expect Form.single(1, Nat.from_u64(5)).at(point([1, -4], 2)).to_int() == -20
}

test "two points combine coordinate by coordinate" {
  var combined = point([1, 2, 0, 0], 3)
  combined.combine(Integer.from_int(5), point([4, 0, -1, 0], 1), Integer.from_int(2))
  expect combined == point([-3, 10, 2, 0], 13)
}

test "reducing cancels only what all of the numbers share" {
  (before, after) = each(
    (point([12, 0, -18], 30), point([2, 0, -3], 5)),
    (point([12, -18], 0), point([2, -3], 0)),
    (point([4, 6], 3), point([4, 6], 3)),
    (point([0, 0], 0), point([0, 0], 0)),
  )
  var reduced = copy before
  reduced.reduce()
  expect reduced == after
}
