fn written(direction: Direction) -> Text {
  match direction {
    :from_start(heading) => "{heading}"
    :on_page(heading) => "@{heading}"
  }
}

// Returns each stroke's direction and length, and then the last direction. Or else it returns the
// fault.
fn path_or_fault(source: Str) -> Text {
  path = (compile(source) catch fault { return "{fault}" }).path
  strokes = path.strokes.map(stroke => "{written(stroke.direction)}:{stroke.length}")
  (strokes + [written(path.turn)]).join(" ")
}

expect path_or_fault("") == "0"
expect path_or_fault("forward 10 turn 90 forward -1000 turn -135") == "0:10 90:-1000 315"
expect path_or_fault("Turn 725\tFORWARD 1000") == "5:1000 5"
expect path_or_fault("repeat 3 [forward 5 turn 120]") == "0:5 120:5 240:5 0"

expect path_or_fault("repeat 2[repeat 2[forward 1 turn 10]turn 5]forward 2")
  == "0:1 10:1 25:1 35:1 50:2 50"

expect path_or_fault("repeat 0 [ repeat 999999 [ forward 1 ] ] turn 1") == "1"

test "the directions after a face are on the page, and the ones before it aren't" {
  expect path_or_fault("turn 37 forward 1 face 90 forward 2 turn -100 forward 3")
    == "37:1 @90:2 @350:3 @350"
  expect path_or_fault("face 10 turn 5 face 20") == "@20"
  expect path_or_fault("repeat 2 [forward 1 face 30 turn 5]") == "0:1 @35:1 @35"
  expect path_or_fault("repeat 0 [face 30] forward 1") == "0:1 0"
}

test "face takes any number that turn does, and wraps round" {
  expect path_or_fault(each("face 90", "FACE -270", "Face\t+450")) == "@90"
  expect path_or_fault("face 360") == "@0"
  expect path_or_fault("face 9223372036854775807") == "@7"
  expect path_or_fault("face -9223372036854775808") == "@352"
}

test "a broken program is told where and why" {
  forward = "forward needs a whole number from -1000 to 1000"
  face = "face needs a whole number of degrees"
  for (source, column, problem) in [
    ("forward 1 foward 2", 11, "expected forward, turn, face or repeat"),
    ("forward10", 1, "expected forward, turn, face or repeat"),
    ("[ turn 1 ]", 1, "expected forward, turn, face or repeat"),
    ("turn 1 \rturn 2", 8, "expected forward, turn, face or repeat"),
    ("forward", 8, forward[..]),
    ("forward 1.5", 9, forward[..]),
    ("forward 1001", 9, forward[..]),
    ("forward -1001", 9, forward[..]),
    ("turn 99999999999999999999", 6, "turn needs a whole number of degrees"),
    ("face", 5, face[..]),
    ("face up", 6, face[..]),
    ("face -9223372036854775809", 6, face[..]),
    ("repeat 0 [face]", 15, face[..]),
    ("repeat -1 []", 8, "repeat needs a whole number that's 0 or more"),
    ("repeat 2 turn 1", 10, "repeat needs its commands between [ and ]"),
    ("repeat 2 [ repeat 3 [ turn 1 ]", 10, "this [ has no ]"),
    ("turn 1 ] turn 2", 8, "this ] has no ["),
  ] {
    expect path_or_fault(source) == "broken at column {column}: {problem}"
  }
}

test "a program can be as long as the limits, and no longer" {
  expect path_or_fault("turn 1".pad_end(4_000)) == "1"
  expect compile("turn 1".pad_end(4_001)) fails :too_much_text
  expect compile("repeat 2500 [forward 1]").path.strokes.size == 2_500
  expect compile("repeat 2500 [forward 1] turn 1") fails :too_many_commands
  expect path_or_fault("repeat 2500 [face 1]") == "@1"
  expect compile("repeat 2500 [face 1] face 1") fails :too_many_commands
}

test "a repeat of nothing can't keep the server busy" {
  expect compile("repeat 9223372036854775807 []") fails :too_many_commands
  expect compile("repeat 999 [repeat 999 [repeat 999 [repeat 0 []]]]") fails :too_many_commands
}

test "repeats can nest as deep as the text allows" {
  expect path_or_fault("repeat 1[".repeat(399) + "turn 7" + "]".repeat(399)) == "7"
  expect compile("repeat 1[".repeat(444)) fails :broken(_, "this [ has no ]")
}

type Move = forward(Length) | turn(i16) | face(i16)

fn source_of(moves: [Move]) -> Text {
  words = moves.first_items(12).map(move => match move {
    :forward(length) => "forward {length} "
    :turn(degrees) => "turn {degrees} "
    :face(degrees) => "face {degrees} "
  })

  words.join("")
}

test "a repeat is the same as writing it out" (before: [Move], body: [Move], after: [Move]) {
  set_time_limit(120s)
  times = each(0..5)
  (head, middle, tail) = (source_of(before), source_of(body), source_of(after))
  expect compile("{head}repeat {times} [{middle}]{tail}").path
    == compile(head + middle.repeat(times) + tail).path
}

test "a working program has nothing that could upset a terminal" (gap: Text) {
  working = compile("turn 1{gap}turn 2") catch _ { return }
  expect working.source.bytes.all(byte => byte is ' '..='~' | '\t')
}
