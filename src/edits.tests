// Makes drawings for the tests. An edit is a child's name and their program.
import ./club { Name }
import ./drawing { Drawing }
import ./page { Page }
import ./program

pub fn make_edits(edit drawing: Drawing, edits: [(Name, Text)]) {
  for (editor, source) in edits { _ = drawing.draw(editor, program.compile(source)) }
}

pub fn drawing_after(edits: [(Name, Text)], sheet: Page = page.meadow) -> Drawing {
  var drawing = Drawing(sheet)
  make_edits(edit drawing, edits)
  drawing
}
