// What's saved, the drawing that's traced from it, and the one way to change them.
part proofs/state

import server/saved_state
import server/store
import ./club { Name }
import ./drawing { Drawing }
import ./page { Page }
import ./program
import ./trying { Promise, Stale }

data SavedProgram { place: Int, source: Text }

// This is kept apart from the programs, so that an edit never writes another child's program.
data SavedMove { moved_by: Name }

const only_row = 0

pub type State {
  programs: store.Table<Name, SavedProgram> = store.Table(),
  moves: store.Table<Name, SavedMove> = store.Table(),

  // It's in the store so that it changes along with the saved rows, or not at all.
  traced: store.Table<Int, Frozen<Drawing>, store.Unsaved> = store.Table(),
}

pub State is store.Tables

pub const database = saved_state.Database<State>.new()

pub State is saved_state.Stored {
  // These are proved of every change, including any that's added later. `tx.user_id` is the child
  // whose token the change was made with, or "" at startup, which is nobody's name.
  fn rules(before: State, after: State, edit tx: saved_state.Tx) {
    State { programs, moves, .. } = after

    only_own = programs.all_changes(before.programs, (owner, _, _) => owner == tx.user_id)
    kept_only_own = tx.keeps_rule("only its owner can write a program", only_own)
    proved require kept_only_own

    in_place = programs.all_changes(before.programs, (_, was, now) => {
      was is none or now?.place == was?.place
    })

    tx.guard_rule("a stretch is never removed or reordered", in_place)

    names_editor = moves.all_changes(before.moves, (_, _, now) => {
      now is some(move) and move.moved_by == tx.user_id
    })

    kept_names_editor = tx.keeps_rule("a move is put down to whoever made it", names_editor)
    proved require kept_names_editor

    if not tx.skips_proof {
      proved require if before.is_valid() { in_place }

      // Nothing can change what's shown without saving it, and so being held to the rules above.
      proved require if before.is_valid() { after.shows_what_is_saved() }
    }
  }
}

// The drawing that watchers, `show` and `picture` read. There's none until `redraw` is called.
spec fn State.shown(self) -> Frozen<Drawing>? { @traced.row(only_row) }

// Whether the saved rows have each of this drawing's stretches, and nothing else.
spec fn State.is_saved_as(self, drawing: Drawing) -> Bool {
  has_each = every place, stretch in drawing.stretches {
    @programs.row(stretch.owner) is some(saved)
      and saved.place == place
      and saved.source == stretch.program.source
      and stretch.moved_by == (@moves.row(stretch.owner)?.moved_by else stretch.owner)
  }

  has_no_others = every name: Name {
    if @programs.row(name) is some(saved) {
      0 <= saved.place < drawing.stretches.size and drawing.stretches[saved.place].owner == name
    } else {
      @moves.row(name) is none
    }
  }

  has_each and has_no_others
}

spec fn State.shows_what_is_saved(self) -> Bool {
  @shown() is some(drawing) and @is_saved_as(drawing)
}

spec fn State.holds_a_drawing(self) -> Bool {
  any drawing: Drawing { @is_saved_as(drawing) }
}

// Every change keeps this true, as the rules show. It isn't checked as the server runs.
spec fn State.is_valid(self) -> Bool {
  if @shown() is none { @holds_a_drawing() } else { @shows_what_is_saved() }
}

pub proof fn new_state_is_valid(sheet: Page) {
  claim State {}.is_valid()

  prove State {}.is_saved_as(Drawing(sheet))
}

// A restart keeps the saved rows, and forgets the drawing.
pub proof fn restarted_state_is_valid(state: State) {
  require state.is_valid()
  claim State { programs: state.programs, moves: state.moves }.is_valid()
}

// Nothing about a drawing is left out of its rows, apart from its page.
pub proof fn rows_give_one_drawing(state: State, a: Drawing, b: Drawing) {
  require state.is_saved_as(a), state.is_saved_as(b), a.page == b.page
  claim a == b
}

// Traces the whole drawing from the saved programs. Call it once, at startup.
pub fn State.redraw(edit self, sheet: Page) {
  claim identical(@programs, old @programs) and identical(@moves, old @moves)

  // **Back as it was.** Rows that some drawing was saved as always give a drawing that agrees with
  // them, and by `rows_give_one_drawing` that's the same one, unless the page is new.
  claim if succeeds { @shown() is some(drawing) and drawing.page == sheet }
  claim if (old self).holds_a_drawing() { succeeds and @shows_what_is_saved() }

  rows = @programs.all().to_list().sorted_by(((_, saved)) => saved.place)
  prove every earlier: Drawing {
    if @is_saved_as(earlier) { lists_owners(rows, earlier) }
  } by {
    rows_are_in_order(self, earlier, rows)
  }

  var drawing = Drawing(sheet)
  for i, (owner, saved) in rows {
    invariant drawing.page == sheet and drawing.stretches.size == i
    invariant every place, stretch in drawing.stretches {
      stretch.owner == rows[place].0
        and stretch.program.source == rows[place].1.source
        and stretch.moved_by == (@moves.row(stretch.owner)?.moved_by else stretch.owner)
    }

    moved_by = @moves.get(owner)?.moved_by else owner

    // allow(slow-guard): this runs once, for a club's worth of rows
    drawing.append(owner, program.compile(saved.source), moved_by)
  }

  @traced.put(only_row, Frozen.of(drawing))
}

pub fn State.drawing(self) -> Frozen<Drawing> {
  claim @shown() == result

  @traced.get(only_row) else panic("the drawing is traced at startup")
}

// Replaces the program of the child that the change is made for, unless the new one is broken or
// overlong, or wouldn't do what they were promised. That's tested here, inside the change, so that
// no other edit can come between the test and the save.
pub fn State.draw(edit self, tx: saved_state.Tx, source: Str, promised: Promise? = none) {
  // **Own commands.** No other child's saved program changes.
  claim every other: Name {
    other == tx.user_id or @programs.row(other) == (old @programs).row(other)
  }

  claim if succeeds {
    Name.of(tx.user_id) is some(name) and @programs.row(name)?.source == source
  }

  // **Last working stretch.** A program that's refused changes nothing.
  claim if fails { identical(self, old self) }

  // A working program goes in, unless it needs a new stretch and there's no room, or it's a trial
  // that has gone stale.
  claim (old self).shown() is some(was)
    and (succeeds or fails Stale(_))
      == (program.is_working(source) and was.has_room_for(tx.user_id))

  // **As tried.** An edit that goes in does exactly what was promised, and one is only stale if it
  // wouldn't.
  claim if succeeds and promised is some(told) and (old self).shown() is some(was) {
    @shown() is some(now) and told.is_true_of(was, now, tx.user_id)
  }

  claim if fails Stale(_) {
    promised is some(told) and (old self).shown() is some(was) and any edited: Drawing {
      edited.is_edit_of(was, tx.user_id, source) and not told.is_true_of(was, edited, tx.user_id)
    }
  }

  // **What's shown.** Everyone now sees the edited drawing, and the saved rows agree with it.
  claim if succeeds and (old self).shown() is some(was) {
    @shown() is some(now) and now.is_edit_of(was, tx.user_id, source)
  }

  claim if (old self).shows_what_is_saved() { @shows_what_is_saved() }

  editor = Name.of(tx.user_id) else panic("an edit is made for a child who has signed in")
  before = @drawing()
  var after = copy before.value
  place = after.draw(editor, program.compile(source))
  if promised is some(promise) and not promise.is_met(before, after, place) { fail Stale {} }

  @programs.put(editor, SavedProgram { place, source })
  for i, was in before.stretches {
    invariant every j, stretch in before.stretches {
      @moves.row(stretch.owner)
        == if j < i and after.stretches[j].moved_by != stretch.moved_by {
          some(SavedMove { moved_by: editor })
        } else {
          (old @moves).row(stretch.owner)
        }
    }

    invariant every name: Name {
      before.has_stretch(name) or @moves.row(name) == (old @moves).row(name)
    }

    moved_by = after.stretches[i].moved_by
    if moved_by != was.moved_by { @moves.put(was.owner, SavedMove { moved_by }) }
  }

  @traced.put(only_row, Frozen.of(after))
}
