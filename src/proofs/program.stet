// The lemmas behind `compile`'s claims, and `a_line_is_the_turtles_walk`.
part of program

// ## Running

proof fn unrolled_in_three(commands: [Command], i: Int) {
  require 0 <= i < commands.size
  claim unrolled(commands)
    == unrolled(commands[..i]) + actions_of(commands[i]) + unrolled(commands[i + 1..])
}

proof fn more_laps_are_longer(few: Int, many: Int, body: [Action]) {
  require few <= many
  claim laps(few, body).size <= laps(many, body).size
}

// ## On the page

proof fn facing_follows_walk(start: Pose, actions: [Action]) {
  claim facing(actions).degrees_from(start.heading).floor_mod(360) == walk(start, actions).heading

  if not actions.is_empty() { facing_follows_walk(start, actions[..actions.size - 1]) }
}

// This is for any actions whose strokes the path begins with.
proof fn path_follows_walk(path: Path, start: Pose, actions: [Action]) {
  spec count = strokes_of(actions).size

  require count <= path.strokes.size and path.strokes[..count] == strokes_of(actions)

  claim path.spots_from(start)[count] == walk(start, actions).spot
  claim path.spots_from(start)[..count] == walk(start, actions).trail

  if actions.is_empty() { return }
  earlier = actions[..actions.size - 1]
  path_follows_walk(path, start, earlier)
  facing_follows_walk(start, earlier)
}
