// An edit that's tried on a copy of the drawing, and what it would do.
import ./club { Name }
import ./drawing { Drawing, Full, Score }
import ./page
import ./pen { Pose }
import ./program { Program }

// A mark that the club begins or ceases to hit. `owner` has the first stretch that touches it, in
// whichever drawing it's hit.
pub data HitChange { mark: Size, kind: page.Kind, is_hit: Bool, owner: Name }

// This holds all that the reply to a `try` says and nothing else, so two outcomes are equal just
// when their replies are.
pub data Outcome { score: Score, end: Pose, moves: Size, changes: List<HitChange> }

// Whether this is the whole truth about an edit, as README.md words the reply to a `try`.
pub spec fn Outcome.describes(self, before: Drawing, after: Drawing, editor: Str) -> Bool {
  has_end = any stretch in after.stretches { stretch.owner == editor and stretch.end == @end }
  moves =
    range_list(0, before.stretches.size).count(place => moves_another(before, after, editor, place))

  lists_only_changes = every change in @changes {
    (hit, missed) = if change.is_hit { (after, before) } else { (before, after) }
    change.mark < after.page.marks.size
      and change.kind == after.page.marks[change.mark].kind
      and hit.is_first_to_hit(change.owner, change.mark)
      and not missed.is_hit(change.mark)
  }

  lists_every_change = every mark in 0..after.page.marks.size {
    before.is_hit(mark) == after.is_hit(mark) or any change in @changes { change.mark == mark }
  }

  is_in_order = every later, change in @changes {
    every earlier in 0..later { @changes[earlier].mark < change.mark }
  }

  @score == after.score()
    and has_end
    and @moves == moves
    and lists_only_changes
    and lists_every_change
    and is_in_order
}

// So an outcome that differs from the true one is untrue.
pub proof fn an_edit_has_one_outcome(
  before: Drawing,
  after: Drawing,
  editor: Str,
  a: Outcome,
  b: Outcome,
) {
  claim if a.describes(before, after, editor) and b.describes(before, after, editor) { a == b }

  if not (a.describes(before, after, editor) and b.describes(before, after, editor)) { return }
  prove every change in a.changes {
    any other in b.changes { other.mark == change.mark }
  }

  same_members_sorted(a.changes, b.changes, (x, y) => x.mark < y.mark)
}

spec fn moves_another(before: Drawing, after: Drawing, editor: Str, place: Int) -> Bool {
  0 <= place < min(before.stretches.size, after.stretches.size)
    and before.stretches[place].owner != editor
    and before.stretches[place].start != after.stretches[place].start
}

// What a child relies on when they keep a trial.
pub data Promise {
  outcome: Outcome,
  replaces: Text?,  // their working program, if they had one
  start: Pose,      // where their line was traced from, which takes less room than its points
}

// A trial can't be kept, because its promise no longer holds: trying it now would give another
// reply, or its child's working program has changed, or some point of its line would differ.
pub data Stale {}

pub spec fn Promise.is_true_of(self, before: Drawing, after: Drawing, editor: Str) -> Bool {
  has_line = any stretch in after.stretches {
    stretch.owner == editor and stretch.spots() == stretch.program.path.spots_from(@start)
  }

  @outcome.describes(before, after, editor) and before.source_of(editor) == @replaces and has_line
}

// **The very line, in place of the very program.** If a promise was true of an edit when it was
// tried, it's true of the same edit later just when nothing that the child saw is different.
pub proof fn kept_is_as_tried(
  promise: Promise,
  editor: Str,
  source: Str,
  then: Drawing,
  tried: Drawing,
  now: Drawing,
  kept: Drawing,
) {
  require tried.is_edit_of(then, editor, source), kept.is_edit_of(now, editor, source)
  require promise.is_true_of(then, tried, editor)

  spec has_same_line = every a in tried.stretches {
    every b in kept.stretches {
      a.owner != editor or b.owner != editor or a.spots() == b.spots()
    }
  }

  claim promise.is_true_of(now, kept, editor)
    == (has_same_line
      and now.source_of(editor) == then.source_of(editor)
      and promise.outcome.describes(now, kept, editor))
}

// Returns whether an edit of the stretch at `place` has done what was promised.
pub fn Promise.is_met(self, before: Drawing, after: Drawing, place: Size) -> Bool {
  proved require is_edited_at(before, after, place)
  claim result == @is_true_of(before, after, after.stretches[place].owner)

  edited = after.stretches[place]
  outcome = outcome_of(before, after, place)
  proof an_edit_has_one_outcome(before, after, edited.owner, @outcome, outcome)
  path = edited.program.path
  outcome == @outcome
    and before.source_of(edited.owner) == @replaces
    and path.line_from(edited.start).points == path.line_from(@start).points
}

// A program, and what it would have done when it was tried.
pub type Trial { pub readonly program: Program, pub readonly promise: Promise }

pub fn Trial.new(drawing: Drawing, editor: Name, take working: Program) -> Trial fails Full {
  claim succeeds == drawing.has_room_for(editor)

  // **A true trial.** Its promise is true of the edit that `draw` would make.
  claim if succeeds {
    result.program == old working and any edited: Drawing {
      edited.is_edit_of(drawing, editor, result.program.source)
        and result.promise.is_true_of(drawing, edited, editor)
    }
  }

  var after = copy drawing
  place = after.draw(editor, working)
  promise = Promise {
    outcome: outcome_of(drawing, after, place),
    replaces: drawing.source_of(editor),
    start: after.stretches[place].start,
  }

  Trial { program: working, promise }
}

// Returns the drawing that this trial would make of `drawing`.
pub fn Trial.drawn_on(self, drawing: Drawing, editor: Name) -> Drawing fails Full {
  claim succeeds == drawing.has_room_for(editor)
  claim if succeeds { result.is_edit_of(drawing, editor, @program.source) }

  var after = copy drawing
  _ = after.draw(editor, @program)
  after
}

// Returns where this trial would end in `drawing`, which may have changed since it was tried.
pub fn Trial.end_in(self, drawing: Drawing, editor: Name) -> Pose {
  @program.path.line_from(drawing.start_for(editor)).end
}

// An edit removes no stretch, and doesn't move the editor's own.
pub spec fn is_edited_at(before: Drawing, after: Drawing, place: Size) -> Bool {
  place < after.stretches.size
    and before.stretches.size <= after.stretches.size
    and every i, was in before.stretches {
      was.owner != after.stretches[place].owner or after.stretches[i].start == was.start
    }
}

// Returns what an edit of the stretch at `place` has done.
fn outcome_of(before: Drawing, after: Drawing, place: Size) -> Outcome {
  proved require is_edited_at(before, after, place)
  claim result.describes(before, after, after.stretches[place].owner)

  var moves = 0
  for i, was in before.stretches {
    if after.stretches[i].start != was.start { moves += 1 }
  }

  var changes = List<HitChange>()
  for mark in 0..after.page.marks.size {
    invariant every done in 0..mark {
      before.is_hit(done) == after.is_hit(done) or any change in changes { change.mark == done }
    }

    if hit_change(before, after, mark) is some(change) { changes.push(change) }
  }

  Outcome { score: after.score(), end: after.stretches[place].end, moves, changes }
}

fn hit_change(before: Drawing, after: Drawing, mark: Size) -> HitChange? {
  kind = after.page.marks[mark].kind
  match (before.first_to_hit(mark), after.first_to_hit(mark)) {
    (none, some(owner)) => HitChange { mark, kind, is_hit: true, owner }
    (some(owner), none) => HitChange { mark, kind, is_hit: false, owner }
    else => none
  }
}
