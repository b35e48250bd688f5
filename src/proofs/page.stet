// The algebra behind `no_hit_is_missed` and `no_hit_is_false`.
part of page

proof fn near_on_one_axis(x: Int, y: Int, radius: Int, dx: Int, dy: Int, part: Int, whole: Int) {
  require radius >= 0, is_near(x, y, radius, dx, dy, part, whole)
  claim min(0, dx) - radius <= x <= max(0, dx) + radius

  (across, reach) = (whole * x - part * dx, whole * radius)
  square_root(across, reach)
}

proof fn near_the_start(x: Int, y: Int, radius: Int, dx: Int, dy: Int, part: Int, whole: Int) {
  require is_near(x, y, radius, dx, dy, part, whole)
  claim if x * dx + y * dy <= 0 { x * x + y * y <= radius * radius }
}

proof fn near_the_middle(x: Int, y: Int, radius: Int, dx: Int, dy: Int, part: Int, whole: Int) {
  require is_near(x, y, radius, dx, dy, part, whole)

  spec area = x * dy - y * dx
  claim area * area <= radius * radius * (dx * dx + dy * dy)

  (across, up, reach) = (whole * x - part * dx, whole * y - part * dy, whole * radius)
  (along, size) = (across * dx + up * dy, dx * dx + dy * dy)

  // The distance to the point splits into a part that's square to the stroke, and one along it.
  prove (across * across + up * up) * size == whole * whole * (area * area) + along * along
  scale(size, across * across + up * up, reach * reach)
  prove along * along >= 0
}

proof fn level_point_is_near(x: Int, y: Int, radius: Int, dx: Int, dy: Int) {
  spec part = x * dx + y * dy
  spec whole = dx * dx + dy * dy
  spec area = x * dy - y * dx
  claim if 0 < part < whole and area * area <= radius * radius * whole {
    is_near(x, y, radius, dx, dy, part, whole)
  }
}

proof fn square_root(a: Int, limit: Int) {
  require limit >= 0, a * a <= limit * limit
  claim -limit <= a <= limit
}

proof fn scale(factor: Int, a: Int, b: Int) {
  require factor >= 0, a <= b
  claim factor * a <= factor * b
}
