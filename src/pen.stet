// Where a pen goes. It's all whole numbers, so a path's points come out the same for the server and
// for every mirror, however many edits have moved it.

// A position is counted in millionths of a step. x grows to the right, and y upward.
pub const units_per_step = 1_000_000
pub data Point { x: Int, y: Int }

// Degrees clockwise from straight up.
pub type Heading = Int where 0 <= it < 360
pub data Pose { point: Point, heading: Heading }

// Where the first stretch begins.
pub const home = Pose { point: Point { x: 0, y: 0 }, heading: 0 }

// A distance in steps, which is negative for going backward. The limit is the page's diagonal.
pub const max_length = 1_000
pub type Length = Int where -max_length <= it <= max_length

// Which way the pen points along a path. That counts either from the heading that the path starts
// with, and so swings with it, or from the top of the page.
pub type Direction = from_start(Heading) | on_page(Heading)

// A path has no place of its own, so it's the same wherever it starts. `turn` is the direction that
// it ends with.
pub data Stroke { direction: Direction, length: Length }
pub data Path { strokes: List<Stroke> = [], turn: Direction = :from_start(0) }

// This is the only rounding there is. README.md gives mirrors the same rule.
const sines: List<Int> = List.filled_by(360, degrees => {
  (F64(degrees).to_radians().sin() * F64(units_per_step)).round().to_int()
    else panic("a sine is finite")
})

pub fn turned(heading: Heading, degrees: Int) -> Heading {
  claim result == (heading + degrees).floor_mod(360)

  (heading + degrees.floor_mod(360)) % 360
}

pub fn Direction.turned_by(self, degrees: Int) -> Direction {
  match self {
    :from_start(heading) => :from_start(turned(heading, degrees))
    :on_page(heading) => :on_page(turned(heading, degrees))
  }
}

// Returns the heading on the page, in a path that starts out facing `facing`.
fn Direction.heading_from(self, facing: Heading) -> Heading {
  claim result == @degrees_from(facing).floor_mod(360)

  match self {
    :from_start(heading) => turned(facing, heading)
    :on_page(heading) => heading
  }
}

// Returns where a stroke ends, in a path that starts out facing `facing`.
pub fn Stroke.end_from(self, from: Point, facing: Heading) -> Point {
  heading = @direction.heading_from(facing)
  Point { x: from.x + @length * sines[heading], y: from.y + @length * sines[turned(heading, 90)] }
}

// A path that's been put somewhere. Its line joins the points in order.
pub data Line { points: List<Point>, end: Pose }

// A position in a claim, whose numbers can't overflow.
pub spec data Spot { x: Int, y: Int }

pub spec fn Point.spot(self) -> Spot { Spot { x: @x, y: @y } }

pub spec fn sine(degrees: Int) -> Int { sines[degrees.floor_mod(360)] }

// Where the pen is after one turn and one stroke, by the rule that README.md gives mirrors.
pub spec fn Pose.spot_ahead(self, turn: Int, length: Int) -> Spot {
  Spot {
    x: @point.x + length * sine(@heading + turn),
    y: @point.y + length * sine(@heading + turn + 90),
  }
}

// Which way this points on the page, by the rule that README.md gives mirrors.
pub spec fn Direction.degrees_from(self, facing: Int) -> Int {
  match self {
    :from_start(heading) => facing + heading
    :on_page(heading) => heading
  }
}

// Where the pen is after this many strokes, by the rule that README.md gives mirrors.
spec fn Path.spot_after(self, start: Pose, count: Int) -> Spot {
  if not 1 <= count <= @strokes.size { return start.point.spot() }
  Stroke { direction, length } = @strokes[count - 1]
  from = @spot_after(start, count - 1)
  Spot {
    x: from.x + length * sine(direction.degrees_from(start.heading)),
    y: from.y + length * sine(direction.degrees_from(start.heading) + 90),
  }
}

pub spec fn Path.spots_from(self, start: Pose) -> [Spot] {
  range_list(0, @strokes.size + 1).map(count => @spot_after(start, count))
}

pub spec fn Path.leads(self, start: Pose, end: Pose) -> Bool {
  end.point.spot() == @spot_after(start, @strokes.size)
    and end.heading == @turn.degrees_from(start.heading).floor_mod(360)
}

pub fn Path.line_from(self, start: Pose) -> Line {
  // **Exact points.** The line runs from the start to the end with no gaps. Its points and its last
  // heading are the ones that a mirror works out for itself.
  claim result.points.map(point => point.spot()) == @spots_from(start)
  claim @leads(start, result.end)

  var points: List<Point> = [start.point]
  for i, stroke in @strokes {
    invariant points.size == i + 1
    invariant every count, point in points { point.spot() == @spot_after(start, count) }

    points.push(stroke.end_from(points[i], start.heading))
  }

  end = Pose { point: points[@strokes.size], heading: @turn.heading_from(start.heading) }
  Line { points, end }
}
