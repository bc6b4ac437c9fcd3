test "points may have commas or spaces, and blank lines between them" {
  expect read_corners(" 0,0\r\n\n120 85.5\n400 ,\t300\n")
    == [Spot { x: 0, y: 0 }, Spot { x: 120, y: 85.5 }, Spot { x: 400, y: 300 }]
}

test "a mistake is reported with its line" {
  garbled = each("7", "1, 2, 3", "x, y", "1.25, 2", "NaN, 2")
  expect read_corners("1, 1\n\n{garbled}") fails e and e.message.starts_with("Line 3 should be")
  outside = each("-1, 2", "400.1, 2", "2, 301")
  expect read_corners("1, 1\n{outside}") fails e
    and e.message.starts_with("Line 2 is off the board")
}

test "a target has from 2 to 60 points, and some length" {
  expect read_corners(each("", "1, 1", "1, 1\n1, 1")) fails e
    and e.message.contains("two different")
  expect read_corners("1, 1\n2, 2\n".repeat(30)).size == 60
  expect read_corners("1, 1\n2, 2\n".repeat(30) + "3, 3") fails e
    and e.message == "That's 61 points, and the most is 60."
}

test "every ready-made shape reads" (shape: Shape) { _ = read_corners(shape.text()) }
