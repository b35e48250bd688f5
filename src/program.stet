// A child's commands: reading them, and running them to get a path.
part meaning, proofs/program

import scan
import ./pen { Direction, Length, Path, Pose, Spot, Stroke }

pub const max_source_size = 4_000

// Each forward, turn and face that's run counts as one command, and so does each time round a
// repeat.
pub const max_commands = 5_000

// Why a program can't be used. A column is counted in characters, from 1.
pub type Fault = broken(column: Int, problem: Text) | too_much_text | too_many_commands

pub Fault is Shown {
  fn text(self) -> Text {
    match self {
      :broken(column, problem) => "broken at column {column}: {problem}"
      :too_much_text => "overlong a program can have {max_source_size} bytes"
      :too_many_commands => "overlong a program can run {max_commands} commands"
    }
  }
}

// A working program. Only `compile` makes one.
pub type Program { pub readonly source: Text, pub readonly path: Frozen<Path> }
  // **Just what it says.** The path is the one that the commands make.
  claim meaning(@source) is some(actions) and is_path_of(@path, actions)
  claim is_working(@source)

// The limits are written out as README.md gives them, so that a slip in a constant is noticed.
pub spec fn is_working(source: [u8]) -> Bool {
  source.size <= 4_000 and meaning(source) is some(actions) and actions.size <= 5_000
}

pub fn compile(source: Str) -> Program fails Fault {
  claim if succeeds { result.source == source and source.size <= max_source_size }

  // **Broken or overlong.** Just those programs are refused, each for the right reason.
  claim if is_working(source) {
    succeeds
  } else if source.size > 4_000 {
    fails :too_much_text
  } else if meaning(source) is none {
    fails :broken(_, _)
  } else {
    fails :too_many_commands
  }

  if source.size > max_source_size { fail Fault.too_much_text }
  var input = scan.new(source)
  commands = read_commands(edit input)
  if not input.is_at_end() { fail broken_here(input, "this ] has no [") }

  var turtle = Turtle {}
  turtle.run(commands)
  Program { source, path: Frozen.of(take turtle.path) }
}

// ## Reading

type Command =
  | forward(Length)
  | turn(degrees: Int)
  | face(degrees: Int)
  | repeat(times: Int, body: List<Command>)

// A word runs up to a space or a bracket. Other children are shown the source, so any other blank
// or control character has to end up in a word, where it's refused.
const spaces = ascii_set(" \t")
const word_ends = ascii_set(" \t[]")

fn skip_spaces(edit input: scan.Scanner) {
  claim words_of(input.rest) == words_of(old input.rest)
  claim input.rest.is_empty() or not is_gap(input.rest[0])

  input.skip_while(spaces)
}

fn read_word(edit input: scan.Scanner) -> Str {
  from input
  proved require input.rest.is_empty() or not is_gap(input.rest[0])
  claim if old input.rest.is_empty() or is_bracket(old input.rest[0]) {
    result.is_empty()
  } else {
    words_of(old input.rest) == [result.bytes] + words_of(input.rest)
  }

  input.eat_until_one_of(word_ends)
}

// Reads up to a ] or the end.
// allow(may-not-terminate): each level consumes a `repeat` from a source of limited size
fn read_commands(edit input: scan.Scanner) -> List<Command> fails Fault {
  spec whole = read_all(words_of(old input.rest))
  claim if whole is some(all) {
    succeeds and unrolled(result) == all.actions and words_of(input.rest) == all.rest
  } else {
    fails :broken(_, _)
  }

  claim if succeeds { input.rest.is_empty() or input.rest[0] == ']' }

  var commands = List<Command>()
  loop {
    invariant if read_all(words_of(input.rest)) is some(left) {
      whole is some(all)
        and all.actions == unrolled(commands) + left.actions
        and all.rest == left.rest
    } else {
      whole is none
    }

    skip_spaces(edit input)
    if input.is_at_end() or input.peek() == ']' { return commands }
    commands.push(read_command(edit input))
  }
}

fn read_command(edit input: scan.Scanner) -> Command fails Fault {
  proved require input.rest.size > 0 and not is_gap(input.rest[0])
  claim if read_one(words_of(old input.rest)) is some(one) {
    succeeds and actions_of(result) == one.actions and words_of(input.rest) == one.rest
  } else {
    fails :broken(_, _)
  }

  at_word = copy input
  match read_word(edit input).lower_ascii() {
    "forward" => {
      problem = "forward needs a whole number from -{pen.max_length} to {pen.max_length}"
      :forward(read_number(edit input, problem, n => Length.of(n)))
    }
    "turn" => :turn(read_number(edit input, "turn needs a whole number of degrees", n => n))
    "face" => :face(read_number(edit input, "face needs a whole number of degrees", n => n))
    "repeat" => {
      problem = "repeat needs a whole number that's 0 or more"
      times = read_number(edit input, problem, n => if n >= 0 { n } else { none })
      :repeat(times, read_body(edit input))
    }
    else => fail broken_here(at_word, "expected forward, turn, face or repeat")
  }
}

fn read_number<T: Owned>(edit input: scan.Scanner, problem: Str, accept: fn(Int) -> T?) -> T
    fails Fault {
  skip_spaces(edit input)
  at_word = copy input
  number = read_word(edit input).to_int() else fail broken_here(at_word, problem)
  accept(number) else fail broken_here(at_word, problem)
}

fn read_body(edit input: scan.Scanner) -> List<Command> fails Fault {
  skip_spaces(edit input)
  at_bracket = copy input
  if not input.eat("[") {
    fail broken_here(input, "repeat needs its commands between [ and ]")
  }

  body = read_commands(edit input)
  if not input.eat("]") { fail broken_here(at_bracket, "this [ has no ]") }
  body
}

fn broken_here(input: scan.Scanner, problem: Str) -> Fault {
  :broken(input.text_since(0).char_count() + 1, problem)
}

// ## Running

// The actions of these commands, with each repeat written out.
spec fn unrolled(commands: [Command]) -> [Action] {
  commands.flat_map(command => actions_of(command))
}

spec fn actions_of(command: Command) -> [Action] {
  match command {
    :forward(length) => [:forward(length)]
    :turn(degrees) => [:turn(degrees)]
    :face(degrees) => [:face(degrees)]
    :repeat(times, body) => laps(times, body.flat_map(inner => actions_of(inner)))
  }
}

type Turtle {
  path: Path = Path {},
  commands_run: Size = 0,
  done: ProofOnly<List<Action>> = proof_only([]),
}
  claim is_path_of(@path, @done)
  claim @commands_run == @done.size <= max_commands

fn Turtle.run(edit self, commands: [Command]) fails Fault {
  claim if old @done.size + unrolled(commands).size > max_commands {
    fails :too_many_commands
  } else {
    succeeds and @done == old @done + unrolled(commands)
  }

  for i, command in commands {
    invariant @done == old @done + unrolled(commands[..i])

    proof unrolled_in_three(commands, i)
    match command {
      :forward(length) => @act(:forward(length))
      :turn(degrees) => @act(:turn(degrees))
      :face(degrees) => @act(:face(degrees))
      :repeat(times, body) => {
        spec before = @done
        for lap in 0..times {
          invariant @done == before + laps(lap, unrolled(body))

          proof more_laps_are_longer(lap + 1, times, unrolled(body))
          @act(:lap)
          @run(body)
        }
      }
    }
  }
}

fn Turtle.act(edit self, action: Action) fails Fault {
  claim if old @done.size >= max_commands {
    fails :too_many_commands
  } else {
    succeeds and @done == old @done + [action]
  }

  if @commands_run >= max_commands { fail Fault.too_many_commands }
  @commands_run += 1
  @done = proof_only(@done + [action])
  match action {
    :forward(length) => @path.strokes.push(Stroke { direction: @path.turn, length })
    :turn(degrees) => @path.turn = @path.turn.turned_by(degrees)
    :face(degrees) => @path.turn = :on_page(degrees.floor_mod(360))
    :lap => {}
  }
}
