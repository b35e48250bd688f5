// What a program means, as README.md describes it. Only claims use this, and it calls none of the
// code that it judges.
part of program

// One of the commands that count toward the limit. Each time round a repeat is a `lap`.
type Action = forward(Length) | turn(degrees: Int) | lap

spec fn laps(times: Int, body: [Action]) -> [Action] {
  if times <= 0 { [] } else { laps(times - 1, body) + [:lap] + body }
}

// Which way a pen that started out facing 0 has been turned.
spec fn facing(actions: [Action]) -> Int {
  actions.sum(action => if action is :turn(degrees) { degrees } else { 0 }).floor_mod(360)
}

// Each forward makes one stroke, in the direction that the turns before it add up to.
spec fn strokes_of(actions: [Action]) -> [Stroke] {
  last = actions.last() else return []
  earlier = actions[..actions.size - 1]
  :forward(length) = last else return strokes_of(earlier)
  strokes_of(earlier) + [Stroke { heading: facing(earlier), length }]
}

spec fn is_path_of(path: Path, actions: [Action]) -> Bool {
  path.strokes == strokes_of(actions) and path.turn == facing(actions)
}
