import server/saved_state { fake_tx, run_rules }

fn made_by(child: Str) -> saved_state.Tx { fake_tx(child, Moment.epoch()) }

type Editor = ann | bo | cy
type Edit { editor: Editor, length: Int where -2 <= it <= 2, quarter_turns: u8 }

test "the saved rows give back the drawing that the edits made" (edits: List<Edit>) {
  var state = State {}
  state.redraw(page.meadow)
  for change in edits {
    source = "forward {change.length} turn {90 * Int(change.quarter_turns)}"
    state.draw(made_by(change.editor.name), source)

    var restarted = copy state
    restarted.redraw(page.meadow)
    expect restarted.drawing() == state.drawing()
  }
}

// Makes a change to a drawing of Ann's and then Bo's, and returns the rule that it breaks, if any.
fn broken_rule(
  child: Str,
  change: fn(edit State) fails program.Fault | drawing.Full | Stale,
) -> Text? {
  var before = State {}
  before.redraw(page.meadow)
  for owner in ["ann", "bo"] { before.draw(made_by(owner), "forward 1") }

  var after = copy before, tx = made_by(child)
  change(edit after)
  run_rules(before, after, edit tx)
  tx.broken_rule.map(rule => "{rule.text()}")
}

test "the rules let a child add a stretch, or edit their own and swing the rest" {
  child = each("ann", "bo", "cy")
  expect broken_rule(child, (edit state) => state.draw(made_by(child), "turn 90")) is none
}

test "the rules let nobody else write a child's program" {
  intruder = each("ann", "")
  rule = "only its owner can write a program"
  for (owner, place) in [("bo", 1), ("cy", 2)] {
    saved = SavedProgram { place, source: "turn 1" }
    expect broken_rule(intruder, (edit state) => state.programs.put(owner, saved)) == rule
  }

  expect broken_rule(intruder, (edit state) => state.programs.remove("bo")) == rule
}

test "the rules don't let even its owner remove or reorder a stretch" {
  rule = "a stretch is never removed or reordered"
  first = SavedProgram { place: 0, source: "forward 1" }
  expect broken_rule("bo", (edit state) => state.programs.put("bo", first)) == rule
  expect broken_rule("bo", (edit state) => state.programs.remove("bo")) == rule
}

test "the rules don't let a child blame another for a move" {
  blame = SavedMove { moved_by: "cy" }
  expect broken_rule("ann", (edit state) => state.moves.put("bo", blame))
    == "a move is put down to whoever made it"
}
