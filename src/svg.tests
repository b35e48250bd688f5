import ./club
import ./edits { drawing_after }
import ./pen
import ./svg_reader { Label, hundredths, labels_in }

test "the picture shows each line, what's been hit and whose edit moved whom" {
  sheet = page.parse("star 0 10 2\nstar 50 50 2\npond 5 20 1")
  drawing =
    drawing_after([("ann", ""), ("<bo>", "turn 90 forward 5"), ("ann", "forward 20")], sheet)
  text = render(drawing).text()
  expect not text.contains("\n")
  expect text.contains("points='0.00,-20.00 5.00,-20.00'")
  expect text.contains(">ann</text>") and text.contains(">&lt;bo&gt; (moved by ann)</text>")
  expect text.count("#ffc400") == 1 and text.count("#d62828") == 1
  expect text.contains("translate(5.00,-20.00) rotate(90)")
  expect text.contains("Stars: 1 of 2. Ponds: 1.")
}

test "a pond that's inside a star can be seen" {
  text = render(Drawing(page.parse("star 0 100 60\npond 30 100 10"))).text()
  (_, over_the_star) = text.cut_text("<polygon")
  expect over_the_star?.contains("<circle cx='30' cy='-100' r='10'") == true
}

// These are close together, so that they often overlap.
type Disc { kind: page.Kind, x: Int where 0 <= it <= 40, radius: Int where 1 <= it <= 40 }

// Where a mark first appears in the file. What comes later is painted over it.
fn layer_of(mark: Mark, text: Str) -> Int {
  shape = if mark.kind is :star { star(mark, false) } else { pond(mark, false) }
  text.find_bytes(shape.text()) else panic("every mark is painted")
}

test "no star is painted over any of a pond, or all of another star" (discs: [Disc]) {
  marks = discs.map(disc => Mark { kind: disc.kind, x: disc.x, y: 0, radius: disc.radius })
  text = render(Drawing(page.Page { marks })).text()
  layers = marks.map(mark => (layer_of(mark, text), mark))
  for (low, under) in layers {
    for (high, over) in layers {
      if high <= low or over.kind is :pond { continue }
      apart = (over.x - under.x).abs()
      expect match under.kind {
        :pond => apart > over.radius + under.radius
        :star => apart + under.radius > over.radius
      }
    }
  }
}

const blank_page: page.Page = page.Page { marks: [] }

// The name is on its own stretch, and on one that it has moved.
fn picture_with(name: club.Name) -> Text {
  render(drawing_after([(name, ""), ("bo", ""), (name, "turn 1")], blank_page)).text()
}

expect not picture_with("ann\u{ffff}").contains("\u{ffff}")

// XML allows every character above the ones that are tried here.
test "whatever is in a name, the picture only has characters that XML allows" {
  for code in 0..=0xffff {
    c = Char.of(u32(code)) else continue
    name = club.Name.of("{c}") else continue
    expect picture_with(name).chars.all(shown => shown is ' '..='\u{fffd}')
  }
}

// By README.md's measure.
fn overlap(a: Label, b: Label) -> Bool {
  (a_end, b_end) = (a.x + 8_00 * a.words.char_count(), b.x + 8_00 * b.words.char_count())
  max(a.x, b.x) < min(a_end, b_end) and (a.y - b.y).abs() < 14_00
}

// These have more bytes than characters, or grow when they're escaped.
const children: List<club.Name> = ["a", "bo", "zoë", "<&>", "日本", "di", "ed", "bartholomew"]

// These stay close together, so that their labels are often in each other's way.
type Hop { child: Int where 0 <= it < 8, heading: pen.Heading, length: Int where 0 <= it <= 30 }

test "each label is at the first place, going down, that's clear of the earlier ones" (
  hops: [Hop],
) {
  drawing = drawing_after(
    hops.map(hop => (children[hop.child], "face {hop.heading} forward {hop.length}")),
    blank_page,
  )

  text = render(drawing).text()
  (labels, dots) = (labels_in(text), text.split_text("<circle").list()[1..])
  expect labels.size == drawing.stretches.size == dots.size
  for i, shown in labels {
    stretch = drawing.stretches[i]
    (x, y) = (hundredths(dots[i], "cx"), hundredths(dots[i], "cy"))
    expect (x * 10_000 - stretch.start.point.x).abs() <= 5_000
    expect (y * 10_000 + stretch.start.point.y).abs() <= 5_000

    expect shown.words.starts_with(stretch.owner) and shown.x == x + 7_00 and shown.y >= y - 7_00
    var tried = copy shown
    for baseline in y - 7_00..=shown.y {
      tried.y = baseline
      expect labels[..i].any(earlier => overlap(earlier, tried)) == (baseline < shown.y)
    }
  }
}
