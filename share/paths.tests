fn path(corners: [(F64, F64)]) -> List<Point> { corners.map(((x, y)) => Point { x, y }) }

const edge = path([(0.0, 0.0), (50.0, 0.0), (100.0, 0.0)])

test "a path is close to one that's 0.06 mm from it, and not to one that's 0.09" {
  (height, is_close) = each((0.06, true), (0.09, false))
  bent = path([(0.0, 0.0), (31.0, height), (100.0, 0.0)])
  expect are_close(edge, bent) == is_close and are_close(bent, edge) == is_close
}

test "going back over the same line makes no difference, but going past its end does" {
  expect are_close(edge, path([(0.0, 0.0), (80.0, 0.0), (20.0, 0.0), (100.0, 0.0)]))
  expect not are_close(edge, path([(0.0, 0.0), (100.1, 0.0), (100.0, 0.0)]))
}

test "a shortcut isn't close, even if all its corners are on the path" {
  bend = path([(0.0, 0.0), (50.0, 0.0), (50.0, 1.0)])
  expect not are_close(bend, bend + [bend[0]]) and not are_close(bend + [bend[0]], bend)
}

expect are_close([], []) and are_close([edge[0], edge[0]], [edge[0], edge[0], edge[0]])
