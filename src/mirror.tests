import ./edits { drawing_after, make_edits }
import ./page

// Makes these edits, and returns the kind and place of each update for a client that saw none of
// them.
fn updates_for(edit drawing: Drawing, edits: [(Name, Text)]) -> Text {
  seen = of(drawing)
  make_edits(edit drawing, edits)
  names = updates(seen, of(drawing)).map(update => match update {
    :stretch(place, _, _, _, _) => "stretch {place}"
    :move(place, _, moved_by) => "move {place} by {moved_by}"
    :hits(place, hits) => "hits {place} {hits}"
  })

  names.join(", ")
}

test "only what has changed is sent" {
  var drawing = Drawing(page.meadow)
  expect updates_for(edit drawing, [("ann", "forward 100"), ("bo", "forward 50"), ("cy", "")])
    == "stretch 0, stretch 1, hits 1 [0], stretch 2"
  expect updates_for(edit drawing, [("ann", "repeat 1 [forward 100]")]) == ""
  expect updates_for(edit drawing, [("ann", "forward 50 forward 50")]) == "stretch 0"
  expect updates_for(edit drawing, [("ann", "forward 10")])
    == "stretch 0, move 1 by ann, hits 1 [], move 2 by ann"
}

test "a client that misses a swing and its undoing still learns whose edit it was" {
  var drawing = drawing_after([("ann", "forward 1"), ("bo", "forward 1")])
  expect updates_for(edit drawing, [("ann", "turn 5"), ("ann", "forward 1")]) == "move 1 by ann"
}
