// The one long drawing: each child's stretch, joined to the one before it.
import ./club { Name }
import ./pen { Pose }
import ./program { Program }

pub const max_stretches = 64

pub type Stretch {
  pub readonly owner: Name,
  pub readonly program: Program,
  pub readonly start: Pose,
  pub readonly moved_by: Name,  // whose edit last moved it, or its owner if none has
  pub readonly end: Pose,
}
  claim @end == @program.path.line_from(@start).end

pub type Drawing { pub readonly stretches: List<Stretch> = [] }
  // **Joined up.** Each stretch begins exactly where the one before it ends.
  claim every place, stretch in @stretches { stretch.start == start_after(@stretches[..place]) }

  // No child has two stretches.
  claim every place, stretch in @stretches {
    every earlier in 0..place { @stretches[earlier].owner != stretch.owner }
  }

pub fn Drawing.new() -> Drawing { Drawing {} }

fn start_after(stretches: [Stretch]) -> Pose {
  claim result == if stretches.is_empty() { pen.home } else { stretches[stretches.size - 1].end }

  stretches.last()?.end else pen.home
}

fn trace(owner: Name, take working: Program, start: Pose, moved_by: Name) -> Stretch {
  line = working.path.line_from(start)
  Stretch { owner, program: working, start, moved_by, end: line.end }
}

pub fn Drawing.place_of(self, owner: Str) -> Size? {
  @stretches.find_where(stretch => stretch.owner == owner)
}

pub data Full {}

// Adds a stretch at the end, for a child who has none.
pub fn Drawing.append(edit self, owner: Name, take working: Program, moved_by: Name) fails Full {
  require @place_of(owner) is none

  if @stretches.size >= max_stretches { fail Full {} }
  @stretches.push(trace(owner, working, start_after(@stretches), moved_by))
}

// Gives a child's stretch a new program, and swings the later ones to follow it. Returns its place.
pub fn Drawing.draw(edit self, editor: Name, take working: Program) -> Size fails Full {
  spec before = old @stretches
  spec is_new = every stretch in before { stretch.owner != editor }

  // The edit goes in, unless it needs a new stretch and there's no room.
  claim fails == (is_new and before.size >= max_stretches)
  claim if fails { @stretches == before }
  claim if succeeds {
    @stretches.size == before.size + (if is_new { 1 } else { 0 })
      and result < @stretches.size
      and @stretches[result].owner == editor
      and @stretches[result].program == old working
  }

  // **Own commands.** Everyone keeps their place, and everyone else keeps their program.
  claim every i, was in before {
    @stretches[i].owner == was.owner
      and (was.owner == editor or @stretches[i].program == was.program)
  }

  // **Whose edit.** The editor is named on just the stretches that have moved, which are later
  // ones.
  claim every i, was in before {
    @stretches[i].moved_by == if @stretches[i].start == was.start { was.moved_by } else { editor }
  }

  claim if succeeds {
    every i, was in before { i > result or @stretches[i].start == was.start }
  }

  place = @place_of(editor) else {
    @append(editor, working, moved_by: editor)
    return @stretches.size - 1
  }

  edited = @stretches[place]
  var joined = copy @stretches[..place]
  joined.push(trace(editor, working, edited.start, edited.moved_by))
  for later in @stretches[place + 1..] {
    start = start_after(joined)
    if start == later.start {
      joined.push(later)
    } else {
      joined.push(trace(later.owner, later.program, start, moved_by: editor))
    }
  }

  @stretches = joined
  place
}
