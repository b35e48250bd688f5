// The whole drawing as a picture, for a club that has no mirror program of its own.
import markup
import ./drawing { Drawing, Stretch }
import ./page { Mark, half_height, half_width }
import ./position { Position }
import ./stacking { LabelBox }

// Generously more than it takes to build one point of a line.
const memory_per_point = 128

pub fn memory_needed(drawing: Drawing) -> Int {
  memory_per_point * drawing.stretches.sum(stretch => stretch.program.path.strokes.size + 1)
}

// Returns an SVG file that's all on one line.
pub fn render(drawing: Drawing) -> Html {
  var ponds = List<Html>(), stars = List<Html>(), lines = List<Html>(), labels = List<Html>()

  // Where marks overlap, a pond goes over a star, and otherwise the smaller goes on top.
  marks = drawing.page.marks
  for i in List.filled_by(marks.size, i => i).sorted_by(i => -marks[i].radius) {
    mark = marks[i]
    match mark.kind {
      :pond => ponds.push(pond(mark, drawing.is_hit(i)))
      :star => stars.push(star(mark, drawing.is_hit(i)))
    }
  }

  boxes = stacking.stacked(drawing.stretches.map(stretch => box_beside_dot(stretch)))
  for place, stretch in drawing.stretches {
    color = "hsl({(place * 137 + 330) % 360},70%,38%)"  // Neighbors get very different hues.
    lines.push(line(stretch, color))
    labels.push(label(stretch, boxes[place], color))
  }

  corner = "{-half_width} {-half_height}"
  (width, height) = (2 * half_width, 2 * half_height)
  paper: Html =
    "<rect x='{-half_width}' y='{-half_height}' width='{width}' height='{height}' fill='#f3f8e6'/>"
  content: Html = "{paper}{stars}{ponds}{lines}{labels}{turtle(drawing)}{caption(drawing)}"
  "<svg xmlns='http://www.w3.org/2000/svg' viewBox='{corner} {width} {height}' font-family='sans-serif'>{content}</svg>"
}

// In SVG, y grows downward, so it's negated in each of these.

fn pond(mark: Mark, is_hit: Bool) -> Html {
  edge = if is_hit { "#d62828" } else { "#7fb8de" }
  "<circle cx='{mark.x}' cy='{-mark.y}' r='{mark.radius}' fill='#b5dcf5' stroke='{edge}' stroke-width='3'/>"
}

// The star has a faint disc behind it, since all of that counts as a hit.
fn star(mark: Mark, is_hit: Bool) -> Html {
  corners = List.filled_by(10, i => {
    reach = F64(mark.radius) * (if i % 2 == 0 { 1.0 } else { 0.45 })
    angle = F64(36 * i).to_radians()
    (x, y) = (F64(mark.x) + reach * angle.sin(), F64(mark.y) + reach * angle.cos())
    "{x.to_fixed(1)},{(-y).to_fixed(1)}"
  })

  fill = if is_hit { "#ffc400" } else { "#ffffff" }
  disc: Html = "<circle cx='{mark.x}' cy='{-mark.y}' r='{mark.radius}' fill='#fbf0b8'/>"
  "{disc}<polygon points='{corners.join(" ")}' fill='{fill}' stroke='#b8860b'/>"
}

fn line(stretch: Stretch, color: Str) -> Html {
  points = stretch.program.path.line_from(stretch.start).points.map(point => {
    Position { x, y } = position.of(point)
    "{x},{y}"
  })

  "<polyline points='{points.join(" ")}' fill='none' stroke='{color}' stroke-width='2' stroke-linejoin='round'/>"
}

// This is measured from the dot as it's written, so that rounding can't make two labels overlap.
fn box_beside_dot(stretch: Stretch) -> LabelBox {
  Position { x, y } = position.of(stretch.start.point)
  LabelBox {
    left: x.hundredths + 7_00,
    baseline: y.hundredths - 7_00,
    characters: label_words(stretch).char_count(),
  }
}

fn label(stretch: Stretch, box: LabelBox, color: Str) -> Html {
  Position { x, y } = position.of(stretch.start.point)
  (dx, dy) = (steps(box.left - x.hundredths), steps(box.baseline - y.hundredths))
  dot: Html = "<circle cx='{x}' cy='{y}' r='4' fill='{color}'/>"
  "{dot}<text x='{x}' y='{y}' dx='{dx}' dy='{dy}' font-size='12' fill='{color}'>{label_words(stretch)}</text>"
}

type Hundredths = Decimal(2)

fn steps(hundredths: Int) -> Text { Hundredths.units(hundredths).text().without_trailing_zeros() }

fn label_words(stretch: Stretch) -> Text {
  mover = if stretch.moved_by == stretch.owner { "" } else { " (moved by {stretch.moved_by})" }
  for_xml("{stretch.owner}{mover}")
}

// A name may have these two characters, which XML has no way to write.
fn for_xml(text: Str) -> Text {
  text.replace("\u{fffe}", "\u{fffd}").replace("\u{ffff}", "\u{fffd}")
}

// An arrowhead shows where the next child would begin, and which way they'd face.
fn turtle(drawing: Drawing) -> Html {
  end = drawing.end()
  Position { x, y } = position.of(end.point)
  "<path d='M0,-10 L6,6 L0,3 L-6,6 Z' transform='translate({x},{y}) rotate({end.heading})' fill='#245c2a'/>"
}

fn caption(drawing: Drawing) -> Html {
  score = drawing.score()
  words = if score.is_won() {
    "Every star, and no ponds. You did it!"
  } else {
    "Stars: {score.stars_hit} of {score.stars}. Ponds: {score.ponds_hit}."
  }

  "<text x='{12 - half_width}' y='{26 - half_height}' font-size='16'>{words}</text>"
}
