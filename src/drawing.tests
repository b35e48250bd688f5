import ./edits { drawing_after }

// Lists each stretch's owner, its start in whole steps and who moved it.
fn Drawing.summary(self) -> Text {
  lines = @stretches.map(stretch => {
    (x, y) = (stretch.start.point.x / 1_000_000, stretch.start.point.y / 1_000_000)
    "{stretch.owner} {x} {y} {stretch.start.heading} {stretch.moved_by}"
  })

  lines.join(", ")
}

const three: List<(Name, Text)> = [
  ("cy", "forward 10"),
  ("ann", "forward 5 turn 90"),
  ("bo", "forward 1"),
]

test "a first program goes at the end" {
  expect drawing_after(three).summary() == "cy 0 0 0 cy, ann 0 10 0 ann, bo 0 15 90 bo"
}

test "an edit swings the later stretches" {
  expect drawing_after(three + [("cy", "forward 10 turn 90")]).summary()
    == "cy 0 0 0 cy, ann 0 10 90 cy, bo 5 10 180 cy"
  expect drawing_after(three + [("cy", ""), ("ann", "turn 1")]).summary()
    == "cy 0 0 0 cy, ann 0 0 0 cy, bo 0 0 1 ann"
}

test "an edit that ends in the same place moves nobody" {
  detour = "forward 4 repeat 4 [forward 7 turn 90] forward 6"
  expect drawing_after(three + [("cy", detour)]).summary() == drawing_after(three).summary()
}

test "a full drawing takes edits, but no new children" {
  var drawing = drawing_after(List.filled_by(64, i => ("child-{i}", "forward 1")))
  expect drawing.draw("late", program.compile("")) fails Full {}
  expect drawing.draw("child-63", program.compile("")) == 63
}

const winning: List<(Name, Text)> = [
  ("ann", "forward 240 turn 90 forward 250 turn 90 forward 40"),
  (
    "bo",
    "forward 100 turn 90 forward 50 turn -90 forward 190 turn -90 forward 100 turn 90 forward 60",
  ),
  ("cy", "forward 110 turn 90 forward 400 turn 90 forward 360 turn -90 forward 200"),
]

test "the meadow can be won" {
  drawing = drawing_after(winning)
  expect drawing.stretches.map(stretch => stretch.hits) == [[0, 1], [1, 2], [2, 3, 4]]
  expect drawing.score() == Score { stars_hit: 5, stars: 5, ponds_hit: 0 }
  expect drawing.score().is_won()
}

test "an edit can swing the others off their stars and into a pond" {
  drawing = drawing_after(winning + [("ann", "forward 240 turn 90 forward 290 turn 90 forward 40")])
  expect drawing.stretches.map(stretch => stretch.hits) == [[0], [6], []]
  expect drawing.score() == Score { stars_hit: 1, stars: 5, ponds_hit: 1 }
}

test "every star isn't enough if a pond is hit too" {
  score = drawing_after(winning + [("di", "forward -100 turn -90 forward 90")]).score()
  expect score == Score { stars_hit: 5, stars: 5, ponds_hit: 1 } and not score.is_won()
}
