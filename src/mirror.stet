// What a client holds of the drawing, and the fewest updates that bring that up to date.
import ./club { Name }
import ./drawing { Drawing }
import ./pen { Path, Pose }

// A mirror is a list of these, one for each stretch.
pub data Piece { owner: Name, path: Frozen<Path>, start: Pose, moved_by: Name, hits: List<Size> }

// Returns what a complete redraw shows.
pub fn of(drawing: Drawing) -> List<Piece> {
  claim result.size == drawing.stretches.size
  claim every place, stretch in drawing.stretches {
    result[place].owner == stretch.owner
      and result[place].path == stretch.program.path
      and result[place].start == stretch.start
      and result[place].moved_by == stretch.moved_by
      and result[place].hits == stretch.hits
  }

  drawing.stretches.map(stretch => Piece {
    owner: stretch.owner,
    path: stretch.program.path,
    start: stretch.start,
    moved_by: stretch.moved_by,
    hits: stretch.hits,
  })
}

pub type Update =
  | stretch(place: Size, owner: Name, path: Frozen<Path>, start: Pose, moved_by: Name)
  | move(place: Size, start: Pose, moved_by: Name)
  | hits(place: Size, hits: List<Size>)

// What a client does with one update, as README.md tells it to.
spec fn apply(mirror: [Piece], update: Update) -> [Piece] {
  match update {
    :stretch(place, owner, path, start, moved_by) => {
      with_piece(mirror, place, Piece { owner, path, start, moved_by, hits: [] })
    }
    :move(place, start, moved_by) if place < mirror.size => {
      with_piece(mirror, place, Piece { ..mirror[place], start, moved_by })
    }
    :hits(place, hits) if place < mirror.size => {
      with_piece(mirror, place, Piece { ..mirror[place], hits })
    }
    else => mirror
  }
}

spec fn with_piece(mirror: [Piece], place: Int, piece: Piece) -> [Piece] {
  if 0 <= place < mirror.size { return mirror[..place] + [piece] + mirror[place + 1..] }
  if place == mirror.size { mirror + [piece] } else { mirror }
}

spec fn apply_all(mirror: [Piece], updates: [Update]) -> [Piece] {
  last = updates.last() else return mirror
  apply(apply_all(mirror, updates[..updates.size - 1]), last)
}

// Whether the client holds this stretch's shape already, wherever it has it.
spec fn holds_shape(seen: [Piece], place: Size, piece: Piece) -> Bool {
  place < seen.size and seen[place].owner == piece.owner and seen[place].path == piece.path
}

// Whether an update is about something that the client doesn't have right.
spec fn is_news(update: Update, seen: [Piece], now: [Piece]) -> Bool {
  match update {
    :stretch(place, _, _, _, _) => place < now.size and not holds_shape(seen, place, now[place])
    :move(place, _, _) => {
      place < now.size
        and holds_shape(seen, place, now[place])
        and (seen[place].start != now[place].start or seen[place].moved_by != now[place].moved_by)
    }
    :hits(place, _) => {
      place < now.size
        and now[place].hits
          != if holds_shape(seen, place, now[place]) { seen[place].hits } else { [] }
    }
  }
}

spec fn rank(update: Update) -> Int {
  match update {
    :stretch(place, _, _, _, _) | :move(place, _, _) => 2 * place
    :hits(place, _) => 2 * place + 1
  }
}

// Returns the updates for a client that holds `seen`, however many edits ago that was. A new client
// holds nothing, so this is also how it gets its complete redraw.
pub fn updates(seen: [Piece], now: [Piece]) -> List<Update> {
  require seen.size <= now.size  // A stretch is never removed.

  // **Mirrors match.** A mirror that's updated in pieces is the same as a complete redraw.
  claim apply_all(seen, result) == now

  // **Only news.** A path, a position or a list of hits that the client holds isn't sent again. So
  // a stretch that has only moved gets just a position, and an unchanged one gets no update.
  claim every update in result { is_news(update, seen, now) }

  // Nothing is said twice. The stretches come in order, each with its hits last.
  claim every later, update in result {
    every earlier in 0..later { rank(result[earlier]) < rank(update) }
  }

  var found = List<Update>()
  for place, piece in now {
    invariant apply_all(seen, found) == now[..place] + seen[min(place, seen.size)..]

    Piece { owner, path, start, moved_by, hits } = piece
    if seen.get(place) is some(held) and held.owner == owner and held.path == path {
      if held.start != start or held.moved_by != moved_by {
        found.push(:move(place, start, moved_by))
      }

      if held.hits != hits { found.push(:hits(place, hits)) }
    } else {
      found.push(:stretch(place, owner, path, start, moved_by))
      if not hits.is_empty() { found.push(:hits(place, hits)) }
    }
  }

  found
}

// A mirror that's up to date is sent nothing.
pub proof fn no_change_no_update(now: [Piece]) { claim updates(now, now).is_empty() }
