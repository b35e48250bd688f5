// The algebra behind `Mark.is_touched` and `no_hit_is_missed`.
part of page

// The test that `is_touched` makes, measured from the stroke's start.
spec fn passes_the_test(x: Int, y: Int, radius: Int, dx: Int, dy: Int) -> Bool {
  if not min(0, dx) - radius <= x <= max(0, dx) + radius { return false }
  if not min(0, dy) - radius <= y <= max(0, dy) + radius { return false }
  if x * dx + y * dy <= 0 { return x * x + y * y <= radius * radius }
  if (x - dx) * dx + (y - dy) * dy >= 0 {
    return (x - dx) * (x - dx) + (y - dy) * (y - dy) <= radius * radius
  }

  area = x * dy - y * dx
  area * area <= radius * radius * (dx * dx + dy * dy)
}

proof fn touches_by_cases(mark: Mark, from: Spot, to: Spot) {
  spec x = mark.x * units_per_step - from.x
  spec y = mark.y * units_per_step - from.y
  spec dx = to.x - from.x
  spec dy = to.y - from.y
  spec radius = mark.radius * units_per_step
  claim touches(mark, from, to) == passes_the_test(x, y, radius, dx, dy)

  level_point_is_near(x, y, radius, dx, dy)
  near_passes_the_test(x, y, radius, dx, dy, 0, 1)
  near_passes_the_test(x, y, radius, dx, dy, 1, 1)
  near_passes_the_test(x, y, radius, dx, dy, x * dx + y * dy, dx * dx + dy * dy)
}

proof fn near_passes_the_test(
  x: Int,
  y: Int,
  radius: Int,
  dx: Int,
  dy: Int,
  part: Int,
  whole: Int,
) {
  require radius >= 0
  claim if is_near(x, y, radius, dx, dy, part, whole) { passes_the_test(x, y, radius, dx, dy) }

  if not is_near(x, y, radius, dx, dy, part, whole) { return }
  near_on_one_axis(x, y, radius, dx, dy, part, whole)
  near_on_one_axis(y, x, radius, dy, dx, part, whole)

  // The nearest part is the start, or the end, or else somewhere between them.
  near_the_start(x, y, radius, dx, dy, part, whole)
  near_the_start(x - dx, y - dy, radius, -dx, -dy, whole - part, whole)
  near_the_middle(x, y, radius, dx, dy, part, whole)
}

proof fn near_on_one_axis(x: Int, y: Int, radius: Int, dx: Int, dy: Int, part: Int, whole: Int) {
  require radius >= 0, is_near(x, y, radius, dx, dy, part, whole)
  claim min(0, dx) - radius <= x <= max(0, dx) + radius

  (across, reach) = (whole * x - part * dx, whole * radius)
  square_root(across, reach)
}

proof fn near_the_start(x: Int, y: Int, radius: Int, dx: Int, dy: Int, part: Int, whole: Int) {
  require is_near(x, y, radius, dx, dy, part, whole)
  claim if x * dx + y * dy <= 0 { x * x + y * y <= radius * radius }
}

proof fn near_the_middle(x: Int, y: Int, radius: Int, dx: Int, dy: Int, part: Int, whole: Int) {
  require is_near(x, y, radius, dx, dy, part, whole)

  spec area = x * dy - y * dx
  claim area * area <= radius * radius * (dx * dx + dy * dy)

  (across, up, reach) = (whole * x - part * dx, whole * y - part * dy, whole * radius)
  (along, size) = (across * dx + up * dy, dx * dx + dy * dy)

  // The distance to the point splits into a part that's square to the stroke, and one along it.
  prove (across * across + up * up) * size == whole * whole * (area * area) + along * along
  scale(size, across * across + up * up, reach * reach)
  prove along * along >= 0
}

proof fn level_point_is_near(x: Int, y: Int, radius: Int, dx: Int, dy: Int) {
  spec part = x * dx + y * dy
  spec whole = dx * dx + dy * dy
  spec area = x * dy - y * dx
  claim if 0 < part < whole and area * area <= radius * radius * whole {
    is_near(x, y, radius, dx, dy, part, whole)
  }
}

proof fn square_root(a: Int, limit: Int) {
  require limit >= 0, a * a <= limit * limit
  claim -limit <= a <= limit
}

proof fn scale(factor: Int, a: Int, b: Int) {
  require factor >= 0, a <= b
  claim factor * a <= factor * b
}
