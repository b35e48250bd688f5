fn path_of(strokes: [(Heading, Length)], turn: Heading) -> Path {
  Path {
    strokes: strokes.map(((heading, length)) => Stroke { direction: :from_start(heading), length }),
    turn: :from_start(turn),
  }
}

test "a path is moved and swung to where it starts" {
  hook = path_of([(0, 10), (90, -4)], 180)
  start = Pose { point: Point { x: 1, y: 2 }, heading: 270 }
  end = Point { x: -9_999_999, y: -3_999_998 }
  expect hook.line_from(start) == Line {
    points: [start.point, Point { x: -9_999_999, y: 2 }, end],
    end: Pose { point: end, heading: 90 },
  }
}

test "a direction on the page isn't swung" {
  var hook = path_of([(0, 10)], 0)
  hook.strokes.push(Stroke { direction: :on_page(0), length: 4 })
  hook.turn = :on_page(30)
  (heading, x, y) = each((0, 0, 14), (90, 10, 4), (180, 0, -6), (270, -10, 4))
  expect hook.line_from(Pose { ..home, heading }).end
    == Pose { point: Point { x: x * 1_000_000, y: y * 1_000_000 }, heading: 30 }
}

expect path_of([(30, 2)], 30).line_from(home).end.point == Point { x: 1_000_000, y: 1_732_050 }
expect Path {}.line_from(home) == Line { points: [home.point], end: home }

test "a square closes exactly, whichever way it's swung" {
  start = Pose { ..home, heading: each(0..360) }
  square = path_of([(0, 997), (90, 997), (180, 997), (270, 997)], 0)
  expect square.line_from(start).end == start
}

// If one were very close to a half, a mirror's own sine function might round it the other way. A
// 64-bit float's error here is about 1e-10.
test "no sine is a close call to round" {
  for degrees in 0..360 {
    exact = F64(degrees).to_radians().sin() * 1e6
    expect (exact - F64(sines[degrees])).abs() < 0.5 - 1e-6
  }
}

expect turned(10, -20) == 350
expect turned(359, Int.max_value()) == 6
expect turned(0, Int.min_value()) == 352

expect Direction.from_start(350).turned_by(20) == :from_start(10)
expect Direction.on_page(10).turned_by(-20) == :on_page(350)
