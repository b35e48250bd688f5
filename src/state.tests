type Editor = ann | bo | cy
type Edit { editor: Editor, length: Int where -2 <= it <= 2, quarter_turns: u8 }

test "the saved rows give back the drawing that the edits made" (edits: List<Edit>) {
  var state = State {}
  state.redraw(page.meadow)
  for change in edits {
    source = "forward {change.length} turn {90 * Int(change.quarter_turns)}"
    state.draw(club.signed_in(change.editor.name), source)

    var restarted = copy state
    restarted.redraw(page.meadow)
    expect restarted.picture() == state.picture()
  }
}
