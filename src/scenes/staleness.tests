// When `keep` refuses a trial as stale, by each of README.md's three reasons and in a race.
import tasks
import server/scenarios { set_disk_fault, write_bytes }
import ./steps {
  ann_tries_swinging_bo, arrive, complete_redraw, draw_all, enroll, into_pond, no_trial,
  on_to_fifth_star, receive, send, send_all, sign_in, stale, to_first_star, with_meadow,
  with_projector, with_server,
}

with scenarios

// ## The reply would differ

test "a trial is stale if any one part of its reply would differ, and not otherwise" {
  (part, editor, source) = each(
    ("end", "ann", "forward 1"),
    ("moves", "di", "turn 0"),
    ("marks", "cy", "forward 150"),
    ("name", "cy", "turn 0"),
    ("nothing", "ann", "forward 5 forward -5"),
  )
  with_server(() => {
    enroll(["di", "ed"])
    arrive(["ann", "bo", "cy", "di", "ed"])
    for child in ["ann", "bo"] { send_all(child, ["draw turn 0"]) }
    for child in ["cy", "ed"] { send_all(child, ["draw forward 50"]) }
    expect send("bo", "try forward 100") == "ok score 1 1 0 won; end 0 100 0; moves 2; +star 1 cy"

    expect send(editor, "draw {source}") == "ok"
    before = complete_redraw()
    expect send("bo", "keep") == if part == "nothing" { "ok" } else { stale }
    expect (complete_redraw() == before) == (part != "nothing")
  })
}

test "a trial is stale if only the score would differ, until the drawing changes back" {
  with_server(() => {
    arrive(["ann", "bo"])
    send_all("ann", ["draw turn 0"])
    send_all("bo", ["try forward 1"])
    send_all("ann", ["draw forward 150 forward -150"])
    expect send("bo", "keep\nkeep") == "{stale}\n{stale}"
    send_all("ann", ["draw turn 0"])
    expect send("bo", "keep") == "ok"
  })
}

test "a trial is stale once it would lose a newcomer's star too, until it's tried again" {
  with_projector(() => {
    draw_all(to_first_star)
    ann_tries_swinging_bo()
    send_all("cy", ["try {on_to_fifth_star}", "keep"])
    _ = receive("projector")

    expect send("ann", "keep") == stale and receive("projector") == ""
    expect send("ann", "try {into_pond}")
      == "ok score 0 5 1 playing; end 43.30125 125 60; moves 2; -star 1 bo; -star 5 cy; +pond 6 bo"
    expect send("ann", "keep") == "ok"
  })
}

test "a newcomer's trial can be kept after an edit that makes no difference to it" {
  with_projector(() => {
    draw_all(to_first_star)
    ann_tries_swinging_bo()
    expect send("cy", "try {on_to_fifth_star}")
      == "ok score 2 5 0 playing; end -300.257152 102.444064 261; moves 0; +star 5 cy"

    draw_all([("bo", "forward 25 forward 25")])
    expect send("cy", "keep") == "ok"
    expect receive("projector")
      == "stretch 3 0 150 0 cy cy 261 261:304\nhits 3 1 5\nscore 2 5 0 playing"
    expect send("cy", "keep") == no_trial
  })
}

// ## My program has changed

test "keep doesn't destroy a first program that was drawn on another connection" {
  with_meadow(() => {
    for device in ["desk", "laptop"] { sign_in(device, "ann") }
    arrive(["bo"])
    circle = "repeat 36 [forward 10 turn 10]"
    send_all("desk", ["try forward 3"])
    expect send("laptop", "draw {circle}") == "ok"
    send_all("bo", ["watch"])

    expect send("desk", "keep") == stale and receive("bo") == ""
    expect send("desk", "show") == "ok {circle}"
    expect send("desk", "preview").starts_with("ok <svg ")
    expect send("desk", "aim 1") == "ok turn 0 forward 147"

    send_all("desk", ["try forward 3"])
    expect send("desk", "keep\nshow") == "ok\nok forward 3"
  })
}

test "a trial is stale while my program isn't the one that I had, even if it draws the same" {
  newer = each("forward 20", "FORWARD 10", "forward  10")
  with_meadow(() => {
    for device in ["desk", "laptop"] { sign_in(device, "ann") }
    send_all("desk", ["draw forward 10", "try forward 3"])
    send_all("laptop", ["draw {newer}"])
    expect send("desk", "keep\nshow") == "{stale}\nok {newer}"
    send_all("laptop", ["draw forward 10"])
    expect send("desk", "keep\nshow") == "ok\nok forward 3"
  })
}

// ## My line would differ

test "keep doesn't save a line that was never tried, even if the reply would be the same" {
  with_meadow(() => {
    arrive(["ann", "bo"])
    send_all("ann", ["draw turn 0"])
    expect send("bo", "try repeat 4 [forward 60 turn 90] face 90 forward 50")
      == "ok score 0 5 0 playing; end 50 0 90; moves 0"

    send_all("ann", ["draw turn 180"])
    expect send("bo", "keep") == stale and send("bo", "show").starts_with("error missing ")
    expect send("bo", "preview").contains("points='0.00,0.00 0.00,60.00 -60.00,60.00 ")
    expect send("bo", "aim 1") == "ok turn -108 forward 158"

    send_all("ann", ["draw turn 360"])
    expect send("bo", "keep") == "ok"
    expect send("bo", "picture")
      .contains("points='0.00,0.00 0.00,-60.00 60.00,-60.00 60.00,0.00 0.00,0.00 50.00,0.00'")
  })
}

test "a trial is stale while its line would cover the same ground the other way round" {
  with_meadow(() => {
    arrive(["ann", "bo"])
    send_all("ann", ["draw turn 0"])
    expect send("bo", "try forward 10 forward -20 forward 10 face 0")
      == "ok score 0 5 0 playing; end 0 0 0; moves 0"

    send_all("ann", ["draw turn 180"])
    expect send("bo", "keep") == stale
    send_all("ann", ["draw turn 0"])
    expect send("bo", "keep") == "ok"
  })
}

test "a trial isn't stale if only its starting heading differs" {
  source = each("face 90 forward 50", "forward 0 turn 7 face 90 forward 50")
  with_meadow(() => {
    arrive(["ann", "bo"])
    send_all("ann", ["draw turn 0"])
    expect send("bo", "try {source}") == "ok score 0 5 0 playing; end 50 0 90; moves 0"
    send_all("ann", ["draw turn 180"])
    expect send("bo", "keep") == "ok"
  })
}

test "a trial with face isn't stale from another start, unless its reply or its line would differ" {
  with_server(() => {
    arrive(["ann", "bo"])
    send_all("bo", ["try face 90 forward 50"])
    send_all("ann", ["draw forward 1"])
    expect send("bo", "keep") == stale
    send_all("ann", ["draw turn 45"])
    expect send("bo", "keep") == "ok"
  })
}

// ## Races

test "keep notices an edit that's still being saved" {
  with_server(() => {
    arrive(["ann", "bo"])
    send_all("ann", ["draw forward 10"])
    set_disk_fault(:slow(1s))
    _ = write_bytes("ann", "draw forward 20\n", 10ms)
    expect send("bo", "try forward 1") == "ok score 0 1 0 playing; end 0 11 0; moves 0"
    expect send("bo", "keep") == stale
  })
}

test "when a child keeps on several connections at once, just one goes in" {
  with_server(() => {
    devices = ["desk", "laptop", "phone"]
    for i, device in devices {
      sign_in(device, "ann")
      send_all(device, ["try forward {i}"])
    }

    replies = simulate(only: [], () => tasks.map(devices, device => send(device, "keep")))
    expect replies.sorted() == [stale, stale, "ok"]
    for i, reply in replies {
      expect (send("desk", "show") == "ok forward {i}") == (reply == "ok")
    }
  })
}

test "when children keep at once, and each would spoil the others' trials, just one goes in" {
  with_server(() => {
    children = ["ann", "bo", "cy"]
    arrive(children)
    for child in children { send_all(child, ["try forward 10"]) }
    replies = simulate(only: [], () => tasks.map(children, child => send(child, "keep")))

    expect replies.sorted() == [stale, stale, "ok"]
    for i, child in children {
      expect (send(child, "show") == "ok forward 10") == (replies[i] == "ok")
    }
  })
}
