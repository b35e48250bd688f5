// What's saved, and the one way to change it.
import server/saved_state
import server/store
import ./club { Child, Name }
import ./program

data SavedProgram { source: Text }

pub type State { programs: store.Table<Name, SavedProgram> = store.Table() }

pub State is store.Tables

pub const database = saved_state.Database<State>.new()

pub State is saved_state.Stored {
  fn rules(_before: State, _after: State, edit _tx: saved_state.Tx) {}
}

pub fn State.source_of(self, name: Name) -> Text? { @programs.get(name)?.source }

// Replaces the child's own program, unless the new one is broken or overlong.
pub fn State.draw(edit self, child: Child, source: Str) {
  // **Own commands.** No other child's saved program changes.
  claim every other: Name {
    other == child.name or @programs.row(other) == (old @programs).row(other)
  }

  // **Last working stretch.** A program that's refused changes nothing.
  claim if fails { identical(self, old self) }

  working = program.compile(source)
  @programs.put(child.name, SavedProgram { source: working.source })
}
