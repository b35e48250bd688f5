// What a program means, as README.md describes it. Only claims use this, and it calls none of the
// code that it judges.
part of program

// One of the commands that count toward the limit. Each time round a repeat is a `lap`.
type Action = forward(Length) | turn(degrees: Int) | face(degrees: Int) | lap

// What running a program does, with each repeat written out, or none if the program is broken.
spec fn meaning(source: [u8]) -> [Action]? {
  whole = try read_all(words_of(source))
  if whole.rest.is_empty() { whole.actions } else { none }
}

// ## Words

spec fn is_gap(byte: u8) -> Bool { byte == ' ' or byte == '\t' }
spec fn is_bracket(byte: u8) -> Bool { byte == '[' or byte == ']' }

// A bracket is a word by itself.
spec fn words_of(text: [u8]) -> [List<u8>] {
  first = text.first() else return []
  if is_gap(first) { return words_of(text[1..]) }
  if is_bracket(first) { return [[first]] + words_of(text[1..]) }

  size = text.find_where(byte => is_gap(byte) or is_bracket(byte)) else text.size
  [text[..size]] + words_of(text[size..])
}

// A whole number that fits in 64 bits.
spec fn number_in(word: [u8]) -> Int? {
  number = try parsed_int(word)
  if -(1 << 63) <= number < 1 << 63 { number } else { none }
}

// ## Commands

spec data Reading { actions: List<Action>, rest: List<List<u8>> }

// Reads commands up to a ] or the end.
spec fn read_all(words: [List<u8>]) -> Reading? {
  decreases (words.size, 1)
  claim if result is some(all) { all.rest.size <= words.size }

  if words.is_empty() or words[0] == "]" { return Reading { actions: [], rest: words } }
  first = try read_one(words)
  others = try read_all(first.rest)
  Reading { actions: first.actions + others.actions, rest: others.rest }
}

spec fn read_one(words: [List<u8>]) -> Reading? {
  decreases (words.size, 0)
  claim if result is some(one) { one.rest.size < words.size }

  if words.size < 2 { return none }
  verb = words[0].map(byte => byte.lower_ascii())
  number = try number_in(words[1])
  if verb == "forward" and -1_000 <= number <= 1_000 {
    return Reading { actions: [:forward(number)], rest: words[2..] }
  }

  if verb == "turn" {
    return Reading { actions: [:turn(number)], rest: words[2..] }
  }

  if verb == "face" {
    return Reading { actions: [:face(number)], rest: words[2..] }
  }

  if verb != "repeat" or number < 0 or not starts_with(words[2..], "[") { return none }

  body = try read_all(words[3..])
  if not starts_with(body.rest, "]") { return none }
  Reading { actions: laps(number, body.actions), rest: body.rest[1..] }
}

spec fn starts_with(words: [List<u8>], word: [u8]) -> Bool { words.size > 0 and words[0] == word }

spec fn laps(times: Int, body: [Action]) -> [Action] {
  if times <= 0 { [] } else { laps(times - 1, body) + [:lap] + body }
}

// ## Paths

// Which way the pen points after these actions. That counts from its start until there's a face.
spec fn facing(actions: [Action]) -> Direction {
  last = actions.last() else return :from_start(0)
  before = facing(actions[..actions.size - 1])
  match (before, last) {
    (_, :face(degrees)) => :on_page(degrees.floor_mod(360))
    (:from_start(heading), :turn(degrees)) => :from_start((heading + degrees).floor_mod(360))
    (:on_page(heading), :turn(degrees)) => :on_page((heading + degrees).floor_mod(360))
    (_, :forward(_) | :lap) => before
  }
}

// Each forward makes one stroke, in the direction that the actions before it left the pen in.
spec fn strokes_of(actions: [Action]) -> [Stroke] {
  last = actions.last() else return []
  earlier = actions[..actions.size - 1]
  :forward(length) = last else return strokes_of(earlier)
  strokes_of(earlier) + [Stroke { direction: facing(earlier), length }]
}

spec fn is_path_of(path: Path, actions: [Action]) -> Bool {
  path.strokes == strokes_of(actions) and path.turn == facing(actions)
}

// ## On the page

// Where a turtle is, which way it points, and where each of its strokes began.
spec data Walk { spot: Spot, heading: Int, trail: List<Spot> }

// A turtle that's put on the page and obeys each action in turn. It knows nothing of paths.
spec fn walk(start: Pose, actions: [Action]) -> Walk {
  last = actions.last()
    else return Walk { spot: start.point.spot(), heading: start.heading, trail: [] }

  was = walk(start, actions[..actions.size - 1])
  match last {
    :forward(length) => {
      x = was.spot.x + length * pen.sine(was.heading)
      y = was.spot.y + length * pen.sine(was.heading + 90)
      Walk { ..was, spot: Spot { x, y }, trail: was.trail + [was.spot] }
    }
    :turn(degrees) => Walk { ..was, heading: (was.heading + degrees).floor_mod(360) }
    :face(degrees) => Walk { ..was, heading: degrees.floor_mod(360) }
    :lap => was
  }
}

// **Facing.** Wherever a program starts, its line and its end are that turtle's. So after `face N`,
// the pen points at heading N on the page, and is where it was.
pub proof fn a_line_is_the_turtles_walk(working: Program, start: Pose, end: Pose) {
  require working.path.leads(start, end)

  spec walked = walk(start, meaning(working.source) else [])
  claim working.path.spots_from(start) == walked.trail + [walked.spot]
  claim end.point.spot() == walked.spot and end.heading == walked.heading

  actions = meaning(working.source) else []
  path_follows_walk(working.path, start, actions)
}
