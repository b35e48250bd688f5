// How updates, trials and aims are written for a client. Stretches and marks are numbered from 1.
import ./aiming { Advice }
import ./drawing { Score }
import ./mirror { Update }
import ./page { Page }
import ./pen { Direction, Pose }
import ./trying { Outcome }

// These begin a complete redraw.
pub fn page_lines(sheet: Page) -> Text {
  var lines = "page {2 * page.half_width} {2 * page.half_height}\n"
  for i, mark in sheet.marks {
    lines.add("{mark.kind.name} {i + 1} {mark.x} {mark.y} {mark.radius}\n")
  }

  lines
}

pub fn update_line(update: Update) -> Text {
  match update {
    :stretch(place, owner, path, start, moved_by) => {
      var line = "stretch {place + 1} {pose_words(start)} {moved_by} {owner}"
      add_direction(edit line, path.turn)
      for stroke in path.strokes {
        add_direction(edit line, stroke.direction)
        line.add(":{stroke.length}")
      }

      line + "\n"
    }
    :move(place, start, moved_by) => "move {place + 1} {pose_words(start)} {moved_by}\n"
    :hits(place, hits) => "hits {place + 1}{hits.map(hit => " {hit + 1}").join("")}\n"
  }
}

fn add_direction(edit line: Text, direction: Direction) {
  match direction {
    :from_start(heading) => line.add(" {heading}")
    :on_page(heading) => line.add(" @{heading}")
  }
}

// This ends each batch of updates.
pub fn score_line(score: Score) -> Text { "{score_words(score)}\n" }

pub fn outcome_words(outcome: Outcome) -> Text {
  var words = "{score_words(outcome.score)}; end {pose_words(outcome.end)}; moves {outcome.moves}"
  for change in outcome.changes {
    sign = if change.is_hit { "+" } else { "-" }
    words.add("; {sign}{change.kind.name} {change.mark + 1} {change.owner}")
  }

  words
}

pub fn advice_words(advice: Advice) -> Text {
  var words = "turn {advice.shot.turn} forward {advice.shot.distance}"
  for pond in advice.ponds { words.add("; pond {pond + 1}") }
  if advice.misses { words.add("; misses") }
  words
}

// Returns the position in the page's marks of the star whose number `page_lines` writes just so.
pub fn find_star(sheet: Page, number: Str) -> Size? {
  for i, mark in sheet.marks {
    if mark.kind is :star and number == "{i + 1}" { return i }
  }

  none
}

fn score_words(score: Score) -> Text {
  verdict = if score.is_won() { "won" } else { "playing" }
  "score {score.stars_hit} {score.stars} {score.ponds_hit} {verdict}"
}

fn pose_words(pose: Pose) -> Text { "{steps(pose.point.x)} {steps(pose.point.y)} {pose.heading}" }

type Millionths = Decimal(6)

fn steps(millionths: Int) -> Text { Millionths.units(millionths).text().without_trailing_zeros() }

expect [0, -1, 100_000_000, -2_500_000].map(n => steps(n)) == ["0", "-0.000001", "100", "-2.5"]
