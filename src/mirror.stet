// What a client holds of the drawing, and the fewest updates that bring that up to date.
import ./club { Name }
import ./drawing { Drawing }
import ./pen { Path, Pose }

// A mirror is a list of these, one for each stretch.
pub data Piece { owner: Name, path: Frozen<Path>, start: Pose, moved_by: Name, hits: List<Size> }

// Returns what a complete redraw shows.
pub fn of(picture: Drawing) -> List<Piece> {
  claim result.size == picture.stretches.size
  claim every place, stretch in picture.stretches {
    result[place].owner == stretch.owner
      and result[place].path == stretch.program.path
      and result[place].start == stretch.start
      and result[place].moved_by == stretch.moved_by
      and result[place].hits == stretch.hits
  }

  picture.stretches.map(stretch => Piece {
    owner: stretch.owner,
    path: stretch.program.path,
    start: stretch.start,
    moved_by: stretch.moved_by,
    hits: stretch.hits,
  })
}

pub type Update =
  | stretch(place: Size, owner: Name, path: Frozen<Path>, start: Pose, moved_by: Name)
  | move(place: Size, start: Pose, moved_by: Name)
  | hits(place: Size, hits: List<Size>)

// What a client does with one update, as README.md tells it to.
spec fn apply(mirror: [Piece], update: Update) -> [Piece] {
  match update {
    :stretch(place, owner, path, start, moved_by) => {
      with_piece(mirror, place, Piece { owner, path, start, moved_by, hits: [] })
    }
    :move(place, start, moved_by) if place < mirror.size => {
      with_piece(mirror, place, Piece { ..mirror[place], start, moved_by })
    }
    :hits(place, hits) if place < mirror.size => {
      with_piece(mirror, place, Piece { ..mirror[place], hits })
    }
    else => mirror
  }
}

spec fn with_piece(mirror: [Piece], place: Int, piece: Piece) -> [Piece] {
  if 0 <= place < mirror.size { return mirror[..place] + [piece] + mirror[place + 1..] }
  if place == mirror.size { mirror + [piece] } else { mirror }
}

spec fn apply_all(mirror: [Piece], updates: [Update]) -> [Piece] {
  last = updates.last() else return mirror
  apply(apply_all(mirror, updates[..updates.size - 1]), last)
}

// Returns the updates for a client that holds `seen`, however many edits ago that was. A new client
// holds nothing, so this is also how it gets its complete redraw.
pub fn updates(seen: [Piece], now: [Piece]) -> List<Update> {
  require seen.size <= now.size  // A stretch is never removed.

  // **Mirrors match.** A mirror that's updated in pieces is the same as a complete redraw.
  claim apply_all(seen, result) == now

  // **Just a position.** A path that the client already holds isn't sent again.
  claim every update in result {
    if update is :stretch(place, owner, path, _, _) and place < seen.size {
      seen[place].owner != owner or seen[place].path != path
    }
  }

  var found = List<Update>()
  for place, piece in now {
    invariant apply_all(seen, found) == now[..place] + seen[min(place, seen.size)..]

    Piece { owner, path, start, moved_by, hits } = piece
    if seen.get(place) is some(held) and held.owner == owner and held.path == path {
      if held.start != start or held.moved_by != moved_by {
        found.push(:move(place, start, moved_by))
      }

      if held.hits != hits { found.push(:hits(place, hits)) }
    } else {
      found.push(:stretch(place, owner, path, start, moved_by))
      if not hits.is_empty() { found.push(:hits(place, hits)) }
    }
  }

  found
}
