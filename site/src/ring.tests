fn point_in(path: [Str], at: Int) -> Point {
  Point { x: path[at].to_float() else never, y: path[at + 1].to_float() else never }
}

test "an arrow starts at the replaced wording, and has its head at the replacement" {
  count = each(2..=6)
  (from, to) = (each(0..count), each(0..count))
  if from == to { return }
  drawn = arrow(from, to, count)
  path = drawn.words().list()
  expect distance(point_in(path, 1), point(F64(from), count)) < 16.0
  expect distance(point_in(path, path.size - 5), point(F64(to), count)) < 16.0
}
