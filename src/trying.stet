// An edit that's tried on a copy of the drawing, and what it would do.
import ./club { Name }
import ./drawing { Drawing, Full, Score }
import ./page
import ./pen { Pose }
import ./program { Program }

// A mark that the club begins or ceases to hit. `owner` has the first stretch that touches it, in
// whichever drawing it's hit.
pub data HitChange { mark: Size, kind: page.Kind, is_hit: Bool, owner: Name }

// This holds all that the reply to a `try` says and nothing else, so two outcomes are equal just
// when their replies are.
pub data Outcome { score: Score, end: Pose, moves: Size, changes: List<HitChange> }

// A program, and what it would have done when it was tried.
pub type Trial { pub readonly program: Program, pub readonly outcome: Outcome }

pub fn Trial.new(picture: Drawing, editor: Name, take working: Program) -> Trial fails Full {
  var after = copy picture
  place = after.draw(editor, working)
  Trial { program: working, outcome: outcome_of(picture, after, place) }
}

// Returns the drawing that this trial would make of `picture`.
pub fn Trial.drawn_on(self, picture: Drawing, editor: Name) -> Drawing fails Full {
  var after = copy picture
  _ = after.draw(editor, @program)
  after
}

// Returns where this trial would end in `picture`, which may have changed since it was tried.
pub fn Trial.end_in(self, picture: Drawing, editor: Name) -> Pose {
  @program.path.line_from(picture.start_for(editor)).end
}

// A trial would no longer do what its child was told.
pub data Stale {}

// Returns what an edit of the stretch at `place` has done.
pub fn outcome_of(before: Drawing, after: Drawing, place: Size) -> Outcome {
  var moves = 0
  for i, was in before.stretches {
    if after.stretches[i].start != was.start { moves += 1 }
  }

  var changes = List<HitChange>()
  for mark in 0..after.page.marks.size {
    if hit_change(before, after, mark) is some(change) { changes.push(change) }
  }

  Outcome { score: after.score(), end: after.stretches[place].end, moves, changes }
}

fn hit_change(before: Drawing, after: Drawing, mark: Size) -> HitChange? {
  kind = after.page.marks[mark].kind
  match (before.first_to_hit(mark), after.first_to_hit(mark)) {
    (none, some(owner)) => HitChange { mark, kind, is_hit: true, owner }
    (some(owner), none) => HitChange { mark, kind, is_hit: false, owner }
    else => none
  }
}
