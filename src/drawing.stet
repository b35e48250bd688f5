// The one long drawing: each child's stretch, joined to the one before it.
import ./club { Name }
import ./page { Page }
import ./pen { Pose, Spot }
import ./program { Program }

pub const max_stretches = 64

// The claims on these two types only call code that can't panic. Otherwise a proof can't follow a
// Drawing into the store's table and out again.
pub type Stretch {
  pub readonly owner: Name,
  pub readonly program: Program,
  pub readonly start: Pose,
  pub readonly moved_by: Name,  // whose edit last moved it, or its owner if none has
  pub readonly end: Pose,
  pub readonly hits: List<Size>,  // positions in the page's marks
}
  claim @program.path.leads(@start, @end)

// The points of its line, in order.
pub spec fn Stretch.spots(self) -> [Spot] { @program.path.spots_from(@start) }

pub type Drawing { pub readonly page: Page, pub readonly stretches: List<Stretch> = [] }
  // **Joined up.** Each stretch begins exactly where the one before it ends.
  claim every place, stretch in @stretches { stretch.start == start_after(@stretches[..place]) }

  // **Fresh hits.** A stretch's hits are the marks that its line touches, where it now lies.
  claim every stretch in @stretches {
    stretch.hits == @page.marks_on(stretch.program.path.spots_from(stretch.start))
  }

  claim @stretches.size <= max_stretches

  // No child has two stretches.
  claim every place, stretch in @stretches {
    every earlier in 0..place { @stretches[earlier].owner != stretch.owner }
  }

pub fn Drawing.new(take sheet: Page) -> Drawing { Drawing { page: sheet } }

fn start_after(stretches: [Stretch]) -> Pose {
  claim result == if stretches.is_empty() { pen.home } else { stretches[stretches.size - 1].end }

  stretches.last()?.end else pen.home
}

// Returns where a new stretch would begin.
pub fn Drawing.end(self) -> Pose { start_after(@stretches) }

fn trace(sheet: Page, owner: Name, take working: Program, start: Pose, moved_by: Name) -> Stretch {
  line = working.path.line_from(start)
  Stretch { owner, program: working, start, moved_by, end: line.end, hits: sheet.hits(line.points) }
}

pub fn Drawing.place_of(self, owner: Str) -> Size? {
  claim if result is some(place) {
    place < @stretches.size and @stretches[place].owner == owner
  } else {
    not @has_stretch(owner)
  }

  @stretches.find_where(stretch => stretch.owner == owner)
}

// Returns a child's working program, as they wrote it.
pub fn Drawing.source_of(self, owner: Str) -> Text? {
  claim (result is not none) == @has_stretch(owner)
  claim every stretch in @stretches { stretch.owner != owner or result == stretch.program.source }

  place = try @place_of(owner)
  @stretches[place].program.source
}

// Returns where a child's stretch begins, or where a new one would if they have none.
pub fn Drawing.start_for(self, owner: Str) -> Pose {
  if @place_of(owner) is some(place) { @stretches[place].start } else { @end() }
}

// Returns where a child's stretch ends, or where a new one would begin if they have none.
pub fn Drawing.end_for(self, owner: Str) -> Pose {
  if @place_of(owner) is some(place) { @stretches[place].end } else { @end() }
}

pub data Full {}

// Adds a stretch at the end, for a child who has none.
pub fn Drawing.append(edit self, owner: Name, take working: Program, moved_by: Name) fails Full {
  require @place_of(owner) is none
  proved require not @has_stretch(owner)

  if @stretches.size >= max_stretches { fail Full {} }
  @stretches.push(trace(@page, owner, working, @end(), moved_by))
}

// Gives a child's stretch a new program, and swings the later ones to follow it. Returns its place.
pub fn Drawing.draw(edit self, editor: Name, take working: Program) -> Size fails Full {
  spec before = old @stretches
  spec is_new = every stretch in before { stretch.owner != editor }

  claim @page == old @page

  // The edit goes in, unless it needs a new stretch and there's no room.
  claim fails == (is_new and before.size >= max_stretches)
  claim if fails { @stretches == before }
  claim if succeeds {
    @stretches.size == before.size + (if is_new { 1 } else { 0 })
      and result < @stretches.size
      and @stretches[result].owner == editor
      and @stretches[result].program == old working
  }

  // **Own commands, and whose edit.** Everyone keeps their place, and everyone else keeps their
  // program. The editor is named on just the stretches that have moved.
  claim if succeeds { @is_edit_of(old self, editor, (old working).source) }

  // Only later stretches move. This follows from the claim above, but it's a step in the callers'
  // proofs of `is_edited_at`, which take a long search without it.
  claim if succeeds {
    every i, was in before { i > result or @stretches[i].start == was.start }
  }

  place = @place_of(editor) else {
    @append(editor, working, moved_by: editor)
    return @stretches.size - 1
  }

  edited = @stretches[place]
  var joined = copy @stretches[..place]
  joined.push(trace(@page, editor, working, edited.start, edited.moved_by))
  for done, later in @stretches[place + 1..] {
    // The prover can find these by itself, but only just.
    invariant joined.size == place + 1 + done
      and every i, stretch in joined { stretch.owner == @stretches[i].owner }

    start = start_after(joined)
    if start == later.start {
      joined.push(later)
    } else {
      joined.push(trace(@page, later.owner, later.program, start, moved_by: editor))
    }
  }

  @stretches = joined
  place
}

// Whether this is `before` with the editor's program replaced by `source`, or added at the end.
// Where the stretches lie and what they hit follows from that, by Drawing's own claims.
pub spec fn Drawing.is_edit_of(self, before: Drawing, editor: Str, source: Str) -> Bool {
  count = before.stretches.size
  has_right_end = if before.has_stretch(editor) {
    @stretches.size == count
  } else {
    @stretches.size == count + 1
      and @stretches[count].owner == editor
      and @stretches[count].program.source == source
      and @stretches[count].moved_by == editor
  }

  @page == before.page and has_right_end and every i, was in before.stretches {
    @stretches[i].owner == was.owner
      and @stretches[i].program.source
        == (if was.owner == editor { source } else { was.program.source[..] })
      and @stretches[i].moved_by
        == if @stretches[i].start == was.start { was.moved_by } else { editor }
  }
}

// So an edit of a copy gives the very drawing that the real edit would.
pub proof fn an_edit_gives_one_drawing(
  before: Drawing,
  editor: Str,
  source: Str,
  a: Drawing,
  b: Drawing,
) {
  require a.is_edit_of(before, editor, source), b.is_edit_of(before, editor, source)
  claim a == b

  prove every i in 0..a.stretches.size { a.stretches[i].start == b.stretches[i].start } by {
    same_programs_same_start(a, b, i)
  }
}

proof fn same_programs_same_start(a: Drawing, b: Drawing, place: Int) {
  require 0 <= place < a.stretches.size == b.stretches.size
  require every i in 0..place { a.stretches[i].program == b.stretches[i].program }
  claim a.stretches[place].start == b.stretches[place].start

  if place > 0 { same_programs_same_start(a, b, place - 1) }
}

pub spec fn Drawing.has_stretch(self, owner: Str) -> Bool {
  any stretch in @stretches { stretch.owner == owner }
}

pub spec fn Drawing.has_room_for(self, editor: Str) -> Bool {
  @has_stretch(editor) or @stretches.size < 64
}

// ## The score

// A star or a pond counts once, however many stretches hit it.
pub data Score { stars_hit: Size, stars: Size, ponds_hit: Size }

pub fn Score.is_won(self) -> Bool { @stars_hit == @stars and @ponds_hit == 0 }

pub fn Drawing.is_hit(self, mark: Int) -> Bool {
  claim result == any stretch in @stretches {
    any hit in stretch.hits { hit == mark }
  }

  @stretches.any(stretch => stretch.hits.any(hit => hit == mark))
}

// Returns the owner of the first stretch that touches a mark.
pub fn Drawing.first_to_hit(self, mark: Size) -> Name? {
  claim (result is not none) == @is_hit(mark)
  claim if result is some(owner) { @is_first_to_hit(owner, mark) }

  place = try @stretches.find_where(stretch => stretch.hits.has(mark))
  @stretches[place].owner
}

pub spec fn Drawing.is_first_to_hit(self, owner: Str, mark: Size) -> Bool {
  any place, stretch in @stretches {
    stretch.owner == owner
      and stretch.hits.has(mark)
      and every earlier in 0..place { not @stretches[earlier].hits.has(mark) }
  }
}

spec fn Drawing.is_hit_as(self, kind: page.Kind, mark: Int) -> Bool {
  0 <= mark < @page.marks.size and @page.marks[mark].kind == kind and any stretch in @stretches {
    any hit in stretch.hits { hit == mark }
  }
}

pub fn Drawing.score(self) -> Score {
  // **Winning.** The club wins exactly when every star is hit and no pond is.
  claim result.is_won() == every i, mark in @page.marks { @is_hit(i) == (mark.kind is :star) }

  // A mark counts once, however many stretches hit it.
  claim result.stars == @page.marks.count(mark => mark.kind is :star)
  claim result.stars_hit == range_list(0, @page.marks.size).count(i => @is_hit_as(:star, i))
  claim result.ponds_hit == range_list(0, @page.marks.size).count(i => @is_hit_as(:pond, i))

  var score = Score { stars_hit: 0, stars: 0, ponds_hit: 0 }
  for i, mark in @page.marks {
    match mark.kind {
      :star => {
        score.stars += 1
        if @is_hit(i) { score.stars_hit += 1 }
      }
      :pond => if @is_hit(i) { score.ponds_hit += 1 }
    }
  }

  score
}
