// The lemmas behind `compile`'s claims.
part of program

// ## Running

proof fn unrolled_in_three(commands: [Command], i: Int) {
  require 0 <= i < commands.size
  claim unrolled(commands)
    == unrolled(commands[..i]) + actions_of(commands[i]) + unrolled(commands[i + 1..])
}

proof fn more_laps_are_longer(few: Int, many: Int, body: [Action]) {
  require few <= many
  claim laps(few, body).size <= laps(many, body).size
}
