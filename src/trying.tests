import ./edits { drawing_after }
import ./wire

// Returns what a child is told of a trial, once these edits have been made on the meadow.
fn tried(edits: [(Name, Text)], editor: Name, source: Str) -> Text {
  wire.outcome_words(Trial(drawing_after(edits), editor, program.compile(source)).promise.outcome)
}

// Bo and Cy both touch the first star.
const three: List<(Name, Text)> = [
  ("ann", "forward 100"),
  ("bo", "forward 50"),
  ("cy", "forward 5"),
]

test "a mark that's lost is put down to the first stretch that touches it now" {
  expect tried(three, "ann", "forward 10") == "score 0 5 0 playing; end 0 10 0; moves 2; -star 1 bo"
}

test "a mark that's gained is put down to the first stretch that would touch it" {
  expect tried(three + [("ann", "forward 10")], "ann", "forward 100")
    == "score 1 5 0 playing; end 0 100 0; moves 2; +star 1 bo"
}

test "a mark that only passes to another stretch isn't listed" {
  expect tried(three, "ann", "forward 200") == "score 1 5 0 playing; end 0 200 0; moves 2"
}

test "a new heading is a move, and a detour to the same end isn't" {
  expect tried(three, "bo", "forward 50 turn 1") == "score 1 5 0 playing; end 0 150 1; moves 1"
  expect tried(three, "ann", "forward -5 forward 105")
    == "score 1 5 0 playing; end 0 100 0; moves 0"
}

test "a child with no stretch is tried at the end" {
  expect tried(three, "di", "turn 90 forward 80")
    == "score 1 5 1 playing; end 80 155 90; moves 0; +pond 6 di"
}

test "gains and losses are listed together, in order of mark number" {
  expect tried([("ann", "turn -72 forward 316")], "ann", "forward 150 turn 90 forward 80")
    == "score 1 5 1 playing; end 80 150 90; moves 0; +star 1 ann; -star 5 ann; +pond 6 ann"
}
