// The turn and the stroke that take a pen nearest to a star.
import ./page { Mark, Page }
import ./pen { Point, Pose, Stroke, max_length, units_per_step }

pub type Turn = Int where -179 <= it <= 180
pub type Distance = Int where 0 <= it <= max_length

// A turn, and then a stroke forward.
pub data Shot { turn: Turn, distance: Distance }

// `ponds` has the position in the page's marks of each one that the stroke touches.
pub data Advice { shot: Shot, ponds: List<Size>, misses: Bool }

pub fn aim(sheet: Page, from: Pose, star: Size) -> Advice {
  require star < sheet.marks.size

  shot = best_shot(from, sheet.marks[star])
  hits = sheet.hits([from.point, shot.end_from(from)])
  ponds = hits.filter(hit => sheet.marks[hit].kind is :pond)
  Advice { shot, ponds, misses: not hits.has(star) }
}

// This tries every shot. The sines are rounded, so trigonometry could pick the wrong one.
fn best_shot(from: Pose, star: Mark) -> Shot {
  // **Nearest.** No other shot ends nearer to the star's center, or would win a tie.
  claim every other: Shot { result.rank(from, star) <= other.rank(from, star) }

  var best = Shot { turn: 0, distance: 0 }
  var least = best.squared_gap(from, star)
  for turn in -179..181 {
    invariant least == best.rank(from, star).0

    for distance in 0..max_length + 1 {
      invariant least == best.rank(from, star).0
      invariant every other: Shot {
        (other.turn, other.distance) >= (turn, distance)
          or best.rank(from, star) <= other.rank(from, star)
      }

      shot = Shot { turn, distance }
      gap = shot.squared_gap(from, star)
      if gap < least or (gap == least and shot.wins_tie_with(best)) {
        best = shot
        least = gap
      }
    }
  }

  best
}

fn Shot.end_from(self, from: Pose) -> Point {
  stroke = Stroke { direction: :from_start(pen.turned(0, @turn)), length: @distance }
  stroke.end_from(from.point, from.heading)
}

// Returns the square of the distance from the stroke's end to the star's center.
fn Shot.squared_gap(self, from: Pose, star: Mark) -> i128 {
  claim result == @rank(from, star).0

  end = @end_from(from)
  (across, up) = (i128(end.x - star.x * units_per_step), i128(end.y - star.y * units_per_step))
  across * across + up * up
}

// A tie goes to the shorter stroke, then the smaller turn, and then a right turn.
fn Shot.wins_tie_with(self, other: Shot) -> Bool {
  if @distance != other.distance { return @distance < other.distance }
  if @turn.abs() != other.turn.abs() { return @turn.abs() < other.turn.abs() }
  @turn > other.turn
}

// The best shot has the lowest rank.
spec fn Shot.rank(self, from: Pose, star: Mark) -> (Int, Int, Int, Int) {
  end = from.spot_ahead(@turn, @distance)
  (across, up) = (end.x - star.x * 1_000_000, end.y - star.y * 1_000_000)
  (across * across + up * up, @distance, max(@turn, -@turn), -@turn)
}
