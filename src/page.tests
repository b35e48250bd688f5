import ./pen { Heading, Length, Pose, Stroke }

expect parse("# a page\r\nstar 400 -300 1\n\n  pond -5 6 400  # large\n").marks == [
  Mark { kind: :star, x: 400, y: -300, radius: 1 },
  Mark { kind: :pond, x: -5, y: 6, radius: 400 },
]

test "a page with a mistake is refused" {
  bad = each(
    "moon 0 0 5",
    "star 0 0",
    "star 401 0 5",
    "pond 0 -301 5",
    "star 0 0 0",
    "star 1.5 0 5",
  )
  expect parse("star 1 1 1\n{bad}") fails InvalidPage {
    problem: "line 2 needs star or pond, then an x and a y on the page, and then a radius",
  }

  expect parse("pond 1 1 1") fails InvalidPage { problem: "it has no star" }
  expect parse("star 1 1 1\n".repeat(64)).marks.size == 64
  expect parse("star 1 1 1\n".repeat(65)) fails InvalidPage {
    problem: "it has over 64 stars and ponds",
  }
}

table Ending | text: Str {
  cr         | "\r"
  lf         | "\n"
  cr_lf      | "\r\n"
}

// A line of a page, as its author sees it.
type Written { mark: Mark?, comment: Text?, ending: Ending }
type Lines = List<Written> where it.size < 64

fn Written.text(self) -> Text {
  // A line with no mark has a space, so that a CR before it can't join its LF.
  content = @mark.map(mark => "{mark.kind.name} {mark.x} {mark.y} {mark.radius}") else " "
  comment = @comment.map(words => "#" + words.replace("\r", "").replace("\n", "")) else ""
  content + comment + @ending.text
}

test "a page has just the marks that it lists, and a mistake has its line's number" (
  lines: Lines,
  has_byte_order_mark: Bool,
) {
  text =
    (if has_byte_order_mark { "\u{feff}" } else { "" }) + lines.map(line => line.text()).join("")
  last = Mark { kind: :star, x: 1, y: 2, radius: 3 }
  expect parse(text + "star 1 2 3").marks == lines.filter_map(line => line.mark) + [last]
  expect parse(text + "lake") fails InvalidPage { problem }
    and problem.starts_with("line {lines.size + 1} ")
}

test "an empty line counts once, whatever ends it and the line before" {
  (first, second) = (each(Ending.all), each(Ending.all))
  number = if first is :cr and second is :lf { 2 } else { 3 }
  expect parse("star 1 2 3{first.text}{second.text}lake") fails InvalidPage { problem }
    and problem.starts_with("line {number} ")
}

// `nudge` moves the point to the right by that many millionths of a step.
fn at(x: Int, y: Int, nudge: Int = 0) -> Point {
  Point { x: x * 1_000_000 + nudge, y: y * 1_000_000 }
}

const disc = Mark { kind: :pond, x: 10, y: 20, radius: 5 }

test "the edge counts, and a millionth of a step past it doesn't" {
  for (nudge, hits) in [(0, true), (1, false)] {
    expect disc.is_touched(at(15, 0, nudge), at(15, 90, nudge)) == hits   // passing by
    expect disc.is_touched(at(17, 21, nudge), at(9, 27, nudge)) == hits   // passing at a slant
    expect disc.is_touched(at(13, 24, nudge), at(40, 60)) == hits         // starting there
    expect disc.is_touched(at(40, 60), at(13, 24, nudge)) == hits         // stopping there
    expect disc.is_touched(at(13, 24, nudge), at(13, 24, nudge)) == hits  // making a dot
  }
}

test "a line hits each mark once, and a pen that never moves hits none" {
  page = parse("star 0 0 5\npond 50 50 5\npond 0 50 5")
  expect page.hits([at(0, 0), at(0, 100), at(0, 0)]) == [0, 2]
  expect page.hits([at(0, 0)]).is_empty()
}

test "the longest strokes, the largest discs and the furthest places don't overflow" {
  large = Mark { kind: :pond, x: 400, y: 300, radius: 400 }
  expect not large.is_touched(at(0, 700), at(-707, 1_407))
  expect not large.is_touched(at(-350, 350), at(357, 1_057))
  expect not large.is_touched(at(320_000_000, 0), at(320_001_000, 0))
}

// Walks along the stroke in floats, and returns how close it comes to the mark's center.
fn nearest_by_walking(mark: Mark, x: Int, y: Int, heading: Heading, length: Length) -> F64 {
  angle = F64(heading).to_radians()
  var nearest = F64.infinity()
  for i in 0..=4_000 {
    along = F64(length) * F64(i) / 4_000.0
    (dx, dy) = (F64(x - mark.x) + along * angle.sin(), F64(y - mark.y) + along * angle.cos())
    nearest = nearest.min_ignoring_nan((dx * dx + dy * dy).sqrt())
  }

  nearest
}

test "hits agree with walking along the stroke" (
  mark: Mark,
  x: X,
  y: Y,
  heading: Heading,
  length: Length,
) {
  path = pen.Path { strokes: [Stroke { direction: :from_start(heading), length }] }
  line = path.line_from(Pose { point: at(x, y), heading: 0 })
  is_hit = Page { marks: [mark] }.hits(line.points) == [0]

  // The walk may miss the nearest point by an eighth of a step.
  gap = nearest_by_walking(mark, x, y, heading, length) - F64(mark.radius)
  expect if is_hit { gap < 0.13 } else { gap > -0.001 }
}
