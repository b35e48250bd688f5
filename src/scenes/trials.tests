// Trying an edit, previewing it and keeping it. Stale trials are in staleness.tests.
import server/scenarios { close, power_loss, send_sigterm, set_disk_fault, start }
import ../client { Mirror }
import ./steps {
  ann_tries_swinging_bo, arrive, complete_redraw, draw_all, enroll, into_pond, no_trial,
  on_to_fifth_star, receive, send, send_all, sign_in, stale, to_first_star, with_meadow,
  with_projector, with_server,
}

with scenarios

// ## In private

test "a try says what a draw would do, and nobody else sees it" {
  with_server(() => {
    arrive(["ann", "bo"])
    for child in ["ann", "bo"] { expect send(child, "draw forward 100") == "ok" }
    before = Mirror(send("bo", "watch"))

    expect send("ann", "try forward 100 turn 90 forward 50")
      == "ok score 0 1 1 playing; end 50 100 90; moves 1; -star 1 bo; +pond 2 bo"
    expect send("bo", "try forward 50") == "ok score 1 1 0 won; end 0 150 0; moves 0"
    expect send("ann", "show") == "ok forward 100"
    expect complete_redraw() == before
  })
}

test "a trial isn't in the updates, the picture, show or its child's other connections" {
  with_projector(() => {
    draw_all(to_first_star)
    picture = send("ann", "picture")
    ann_tries_swinging_bo()

    expect receive("projector") == "" and send("ann", "picture") == picture
    expect send("ann", "show") == "ok forward 100"
    sign_in("laptop", "ann")
    expect send("laptop", "keep") == no_trial
  })
}

test "trying, previewing and aiming work while watching, send no update, and need no disk" {
  with_server(() => {
    arrive(["ann", "bo"])
    send_all("ann", ["draw forward 10", "watch"])
    before = Mirror(send("bo", "watch"))
    set_disk_fault(each(:ok, :full), optional: true)
    for child in ["ann", "bo"] {
      for request in ["try forward 150", "preview", "aim 1"] {
        reply = send(child, request)
        expect reply.starts_with("ok ") and reply.lines().size == 1
      }
    }

    expect receive("ann") == "" and receive("bo") == ""
    set_disk_fault(:ok)
    send_sigterm()
    start([])
    expect complete_redraw() == before
  })
}

test "a trial that's been aimed from still isn't saved, so a restart forgets it" {
  with_projector(() => {
    draw_all(to_first_star + [("cy", on_to_fifth_star)])
    send_all("ann", ["try {into_pond}", "keep"])
    expect send("ann", "try forward -1000")
      == "ok score 0 5 0 playing; end 0 -1000 0; moves 2; -pond 6 bo"
    expect send("ann", "aim 1") == "ok turn 0 forward 1000; misses"

    send_sigterm()
    start([])
    sign_in("later", "ann")
    expect send("later", "keep") == no_trial and send("later", "show") == "ok {into_pond}"
  })
}

// ## Which trial is mine

test "neither an aim nor a try with no commands makes a trial" {
  with_meadow(() => {
    arrive(["ann"])
    send_all("ann", ["aim 1"])
    for request in ["try", "aim"] { expect send("ann", request).starts_with("error request ") }
    for request in ["keep", "preview"] { expect send("ann", request) == no_trial }
  })
}

test "keep saves the latest working trial, once" {
  with_server(() => {
    arrive(["ann"])
    expect send("ann", "keep") == no_trial
    send_all("ann", ["try forward 1", "try forward 2"])
    for slip in ["try ]", "try", "draw ]", "keep it", "try repeat 9999 []"] {
      expect send("ann", slip).starts_with("error")
    }

    expect send("ann", "keep\nkeep") == "ok\n{no_trial}"

    power_loss()
    start([])
    sign_in("later", "ann")
    expect send("later", "show") == "ok forward 2"
  })
}

test "a trial belongs to its connection, and ends when that draws or closes" {
  with_server(() => {
    for device in ["desk", "laptop"] { sign_in(device, "ann") }
    send_all("desk", ["try forward 1"])
    expect send("laptop", "keep") == no_trial
    send_all("laptop", ["try forward 2", "draw forward 3"])
    expect send("laptop", "keep") == no_trial
    expect send("desk", "keep\naim 1") == "{stale}\nok turn 0 forward 149"

    send_all("desk", ["try forward 4"])
    close("desk")
    sign_in("desk", "ann")
    expect send("desk", "keep") == no_trial
  })
}

// ## Previews

test "a preview is the picture that drawing the trial now would give, even if it's stale" {
  child = each("bo", "cy")  // Cy has no stretch.
  with_server(() => {
    arrive(["ann", "bo", "cy"])
    expect send(child, "preview") == no_trial
    for owner in ["ann", "bo"] { send_all(owner, ["draw forward 10"]) }
    send_all(child, ["try forward 50"])
    send_all("ann", ["draw forward 100"])

    before = send("ann", "picture")
    previewed = send(child, "preview")
    expect previewed != before and send("ann", "picture") == before
    expect send(child, "keep") == stale
    expect send(child, "draw forward 50\npicture") == "ok\n{previewed}"
  })
}

test "keep makes the picture that was previewed, and watchers are sent its swing" {
  with_projector(() => {
    draw_all(to_first_star + [("cy", on_to_fifth_star)])
    send_all("ann", ["try {into_pond}"])

    previewed = send("ann", "preview")
    expect send("ann", "keep") == "ok" and send("ann", "picture") == previewed
    expect receive("projector") == """
      stretch 1 0 0 0 ann ann 60 0:100 60:50
      move 2 43.30125 125 60 ann
      hits 2 6
      move 3 86.6025 150 60 ann
      hits 3 6
      score 0 5 1 playing
      """
  })
}

// ## The last place

// Restarts the server with 63 more children, who leave one place in the drawing.
fn leave_one_place() {
  names = List.filled_by(63, i => "child{i}")
  enroll(names)
  for name in names {
    expect send(name, "hello {name}-0123456789abcdef\ndraw forward 1\nbye") == "ok {name}\nok\nok"
  }
}

const full = "error full the drawing already has 64 stretches"

test "a try reserves no place, and refuses what a draw would with the same error" {
  with_server(() => {
    leave_one_place()
    arrive(["ann", "bo"])
    expect send("ann", "try turn 5") == "ok score 0 1 0 playing; end 0 63 5; moves 0"
    expect send("bo", "draw turn 0") == "ok"
    expect send("ann", "try turn 5") == full
    expect send("bo", "try turn 5") == "ok score 0 1 0 playing; end 0 63 5; moves 0"

    long = "turn 1 ".repeat(572)
    sources: List<Text> = ["", "turn 5", "  turn 5 ]", "repeat 9999 [turn 1]", long, long + long]
    for source in sources {
      refusal = send("ann", "draw {source}")
      expect refusal.starts_with("error ") and send("ann", "try {source}") == refusal
    }
  })
}

test "a trial whose place has gone is full, and not stale" {
  with_server(() => {
    leave_one_place()
    arrive(["ann", "bo"])
    for child in ["ann", "bo"] { send_all(child, ["try forward 7"]) }
    expect send("bo", "keep") == "ok"
    for request in ["keep", "try turn 1", "preview", "keep"] { expect send("ann", request) == full }
    expect send("ann", "aim 1") == "ok turn 0 forward 73"
  })
}
