// The stars and ponds, and which of them a line touches.
part proofs/page

import ./pen { Point, Spot, units_per_step }

// The page is centered on the pen's home. A line may leave it, and come back.
pub const half_width = 400
pub const half_height = 300
const max_marks = 64

pub type Kind = star | pond
type X = Int where -half_width <= it <= half_width
type Y = Int where -half_height <= it <= half_height
type Radius = Int where 1 <= it <= half_width

// A mark is a disc, measured in steps.
pub data Mark { kind: Kind, x: X, y: Y, radius: Radius }

pub data Page { marks: List<Mark> }

// ## Reading a page

const meadow_text: Str = embed "meadow.page"
pub const meadow: Page = parse(meadow_text) catch _ { panic("meadow.page is a valid page") }

pub data InvalidPage { problem: Text }

// Each line is `star X Y RADIUS` or `pond X Y RADIUS`, and a comment begins with #. A line ends at
// CR, LF or CR LF.
pub fn parse(text: Str) -> Page fails InvalidPage {
  var marks = List<Mark>()
  for i, line in text.replace("\r\n", "\n").replace("\r", "\n").lines() {
    (content, _) = line.cut('#')
    if content.is_blank() { continue }
    mark = parse_mark(content) else fail InvalidPage {
      problem: "line {i + 1} needs star or pond, then an x and a y on the page, and then a radius",
    }

    marks.push(mark)
  }

  if not marks.any(mark => mark.kind is :star) { fail InvalidPage { problem: "it has no star" } }
  if marks.size > max_marks {
    fail InvalidPage { problem: "it has over {max_marks} stars and ponds" }
  }

  Page { marks }
}

fn parse_mark(line: Str) -> Mark? {
  [kind, x, y, radius] = line.words().list() else return none
  Mark {
    kind: try Kind.from_name(kind),
    x: try X.of(try x.to_int()),
    y: try Y.of(try y.to_int()),
    radius: try Radius.of(try radius.to_int()),
  }
}

// ## Hits

// Returns the position in `marks` of each one that the line through these points touches.
pub fn Page.hits(self, points: [Point]) -> List<Size> {
  claim result == @marks_on(points.map(point => point.spot()))

  var found = List<Size>()
  for number, mark in @marks {
    if mark.is_touched_by_line(points) { found.push(number) }
  }

  found
}

fn Mark.is_touched_by_line(self, points: [Point]) -> Bool {
  claim result == is_on(self, points.map(point => point.spot()))

  for i in 1..points.size {
    if @is_touched(points[i - 1], points[i]) { return true }
  }

  false
}

// Returns whether any part of one stroke is on the disc, whose edge counts. Nothing is rounded.
fn Mark.is_touched(self, from: Point, to: Point) -> Bool {
  claim result == touches(self, from.spot(), to.spot())

  proof touches_by_cases(self, from.spot(), to.spot())
  (x, y, radius) = (@x * units_per_step, @y * units_per_step, @radius * units_per_step)

  // This also keeps the numbers below small enough to multiply, since a stroke is short.
  if max(from.x, to.x) < x - radius or min(from.x, to.x) > x + radius { return false }
  if max(from.y, to.y) < y - radius or min(from.y, to.y) > y + radius { return false }

  stroke = Offset { x: to.x - from.x, y: to.y - from.y }
  from_start = Offset { x: x - from.x, y: y - from.y }
  from_end = Offset { x: x - to.x, y: y - to.y }
  radius_squared = i128(radius) * radius

  // The nearest part to the center is the start, or the end, or else somewhere between them.
  if from_start.dot(stroke) <= 0 { return from_start.dot(from_start) <= radius_squared }
  if from_end.dot(stroke) >= 0 { return from_end.dot(from_end) <= radius_squared }

  area = from_start.cross(stroke)
  area * area <= radius_squared * stroke.dot(stroke)
}

data Offset { x: i128, y: i128 }

fn Offset.dot(self, other: Offset) -> i128 { @x * other.x + @y * other.y }
fn Offset.cross(self, other: Offset) -> i128 { @x * other.y - @y * other.x }

// ## Why the hits are right

// Whether (x, y) is within `radius` of the point that's `part / whole` of the way to (dx, dy).
spec fn is_near(x: Int, y: Int, radius: Int, dx: Int, dy: Int, part: Int, whole: Int) -> Bool {
  (across, up, reach) = (whole * x - part * dx, whole * y - part * dy, whole * radius)
  0 <= part <= whole and whole > 0 and across * across + up * up <= reach * reach
}

// Whether the point that's `part / whole` of the way along a stroke is on the disc.
spec fn covers(mark: Mark, from: Spot, to: Spot, part: Int, whole: Int) -> Bool {
  (x, y) = (mark.x * units_per_step - from.x, mark.y * units_per_step - from.y)
  is_near(x, y, mark.radius * units_per_step, to.x - from.x, to.y - from.y, part, whole)
}

// **No false hits.** A stroke only touches a disc if one of its points is on it: its start, its end
// or the one that's level with the center.
spec fn touches(mark: Mark, from: Spot, to: Spot) -> Bool {
  opaque
  (x, y) = (mark.x * units_per_step - from.x, mark.y * units_per_step - from.y)
  (dx, dy) = (to.x - from.x, to.y - from.y)
  covers(mark, from, to, 0, 1)
    or covers(mark, from, to, 1, 1)
    or covers(mark, from, to, x * dx + y * dy, dx * dx + dy * dy)
}

// **No missed hits.** If any point of a stroke is on the disc, the stroke touches it.
pub proof fn no_hit_is_missed(mark: Mark, from: Spot, to: Spot, part: Int, whole: Int) {
  require covers(mark, from, to, part, whole)
  claim touches(mark, from, to)

  (x, y) = (mark.x * units_per_step - from.x, mark.y * units_per_step - from.y)
  (dx, dy, radius) = (to.x - from.x, to.y - from.y, mark.radius * units_per_step)
  near_passes_the_test(x, y, radius, dx, dy, part, whole)
  touches_by_cases(mark, from, to)
}

spec fn is_on(mark: Mark, line: [Spot]) -> Bool {
  any i in 1..line.size { touches(mark, line[i - 1], line[i]) }
}

// The marks that a line touches, in order and once each.
pub spec fn Page.marks_on(self, line: [Spot]) -> [Int] {
  range_list(0, @marks.size).filter(number => is_on(@marks[number], line))
}
