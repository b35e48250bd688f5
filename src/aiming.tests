import ./wire

// Aims at a page's first mark, from a position in millionths of a step.
fn aimed(marks: Str, x: Int, y: Int, heading: pen.Heading) -> Text {
  wire.advice_words(aim(page.parse(marks), Pose { point: Point { x, y }, heading }, 0))
}

test "a turn is from -179 to 180" {
  expect aimed("star 0 -100 1", 0, 0, 0) == "turn 180 forward 100"
  expect aimed("star 0 -100 1", 0, 0, 359) == "turn -179 forward 100"
}

test "a tie goes to the shorter stroke" {
  expect aimed("star 0 100 1", 0, 500_000, 0) == "turn 0 forward 99"
  expect aimed("star 0 0 1", 0, 500_000, 77) == "turn 0 forward 0"
}

test "then it goes to the smaller turn" {
  // The star is exactly halfway between the ends of strokes of 2 steps at headings 0 and 1.
  (x, y) = (-17_452, -1_999_848)
  expect aimed("star 0 0 1", x, y, 10) == "turn -9 forward 2"
  expect aimed("star 0 0 1", x, y, 350) == "turn 10 forward 2"
  expect aimed("star 0 0 1", x, y, 180) == "turn -179 forward 2"
}

test "then it goes to a right turn" {
  (left, right) = (Shot { turn: -5, distance: 9 }, Shot { turn: 5, distance: 9 })
  expect right.wins_tie_with(left) and not left.wins_tie_with(right)
}

test "the ponds on the way are listed by number, and other stars aren't" {
  marks = "star 0 100 5\npond 0 80 5\nstar 0 50 5\npond 6 30 5\npond 5 20 5\npond 0 120 5"
  expect aimed(marks, 0, 0, 0) == "turn 0 forward 100; pond 2; pond 5"
  expect aimed("star 0 0 5\npond 0 0 9", 0, 0, 0) == "turn 0 forward 0; pond 2"
}

test "a stroke misses only if it doesn't reach the star's edge" {
  marks = "star 0 100 5\npond 0 0 5"
  expect aimed(marks, 0, -905_000_000, 0) == "turn 0 forward 1000; pond 2"
  expect aimed(marks, 0, -905_000_001, 0) == "turn 0 forward 1000; pond 2; misses"
}

test "a pen can aim from as far as a drawing can go" {
  farthest = 64 * 5_000 * 1_000 * 1_000_000
  expect aimed("star 0 0 5", farthest, 0, 0) == "turn -90 forward 1000; misses"
}
