// What's saved, the drawing that's traced from it, and the one way to change them.
import server/saved_state
import server/store
import ./club { Child, Name }
import ./drawing { Drawing }
import ./page { Page }
import ./program

data SavedProgram { place: Int, source: Text }

// This is kept apart from the programs, so that an edit never writes another child's program.
data SavedMove { moved_by: Name }

const only_row = 0

pub type State {
  programs: store.Table<Name, SavedProgram> = store.Table(),
  moves: store.Table<Name, SavedMove> = store.Table(),

  // It's in the store so that it changes along with the saved rows, or not at all.
  traced: store.Table<Int, Frozen<Drawing>, store.Unsaved> = store.Table(),
}

pub State is store.Tables

pub const database = saved_state.Database<State>.new()

pub State is saved_state.Stored {
  fn rules(_before: State, _after: State, edit _tx: saved_state.Tx) {}
}

// Traces the whole drawing from the saved programs. Call it once, at startup.
pub fn State.redraw(edit self, sheet: Page) {
  var picture = Drawing(sheet)
  for (owner, saved) in @programs.all().to_list().sorted_by(((_, saved)) => saved.place) {
    moved_by = @moves.get(owner)?.moved_by else owner

    // allow(slow-guard): this runs once, for a club's worth of rows
    picture.append(owner, program.compile(saved.source), moved_by)
  }

  @traced.put(only_row, Frozen.of(picture))
}

pub fn State.picture(self) -> Frozen<Drawing> {
  @traced.get(only_row) else panic("the drawing is traced at startup")
}

// Replaces the child's own program, unless the new one is broken or overlong.
pub fn State.draw(edit self, child: Child, source: Str) {
  // **Own commands.** No other child's saved program changes.
  claim every other: Name {
    other == child.name or @programs.row(other) == (old @programs).row(other)
  }

  claim if succeeds {
    @programs.row(child.name) is some(saved) and saved.source == source
  }

  // **Last working stretch.** A program that's refused changes nothing.
  claim if fails { identical(self, old self) }

  before = @picture()
  var after = copy before.value
  place = after.draw(child.name, program.compile(source))

  @programs.put(child.name, SavedProgram { place, source })
  for i, was in before.stretches {
    moved_by = after.stretches[i].moved_by
    if moved_by != was.moved_by { @moves.put(was.owner, SavedMove { moved_by }) }
  }

  @traced.put(only_row, Frozen.of(after))
}
