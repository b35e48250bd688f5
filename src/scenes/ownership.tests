// Whose stretch it is, as tokens change and connections come and go.
import tasks
import server/scenarios { power_loss, send_sigterm, start, wait }
import ./steps { arrive, complete_redraw, send, sign_in, tokens, with_server }

with scenarios

test "a stretch outlasts a change of token" {
  with_server(() => {
    arrive(["ann", "bo"])
    for child in ["ann", "bo"] { expect send(child, "draw forward 10") == "ok" }
    before = complete_redraw()

    send_sigterm()
    start([tokens.replace("ann-0123456789abcdef", "a-new-secret-for-ann")])
    expect send("old", "hello ann-0123456789abcdef") == "error token that isn't anyone's token"
    expect send("new", "hello a-new-secret-for-ann") == "ok ann"
    expect complete_redraw() == before
    expect send("new", "show") == "ok forward 10"

    expect send("new", "draw turn 90") == "ok"
    expect send("new", "watch").lines()[4..6]
      == ["stretch 1 0 0 0 ann ann 90", "stretch 2 0 0 90 ann bo 0 0:10"]
  })
}

test "a stretch stays when its child is dropped, and doesn't go to whoever gets their token" {
  with_server(() => {
    arrive(["ann", "bo"])
    for child in ["bo", "ann"] { expect send(child, "draw forward 10") == "ok" }
    before = complete_redraw()

    send_sigterm()
    start([tokens.replace("ann:", "di:")])
    expect complete_redraw() == before
    expect send("di", "hello ann-0123456789abcdef") == "ok di"
    expect send("di", "draw forward 5") == "ok"
    expect send("di", "show ann") == "ok forward 10"

    // It's still swung along with the rest.
    sign_in("bo again", "bo")
    expect send("bo again", "draw turn 90") == "ok"
    expect send("di", "watch").lines()[5..7]
      == ["stretch 2 0 0 90 bo ann 0 0:10", "stretch 3 10 0 90 bo di 0 0:5"]

    send_sigterm()
    start([tokens])
    sign_in("ann again", "ann")
    expect send("ann again", "show") == "ok forward 10"
  })
}

test "an edit is made in the name that the child was greeted by, however odd, and however late" {
  name = each("Ann", "zoë", "ann@school.example", "100%", "visitor:7", "ext:a@b", "x".repeat(40))
  with_server(() => {
    arrive(["ann"])
    expect send("ann", "draw turn 1") == "ok"
    start(["TOKENS=\{\"odd-0123456789abcdef\":\"{name}\"}"])
    expect send("odd", "hello odd-0123456789abcdef") == "ok {name}"
    wait(72h, jumps: 3)
    expect send("odd", "draw turn 2") == "ok"
    expect send("odd", "watch").lines()[4..6]
      == ["stretch 1 0 0 0 ann ann 1", "stretch 2 0 0 1 {name} {name} 2"]
  })
}

test "with two connections of one child, the last edit wins" {
  with_server(() => {
    for device in ["desk", "laptop"] { sign_in(device, "ann") }
    for length, device in ["desk", "laptop", "desk", "desk", "laptop"] {
      expect send(device, "draw forward {length}") == "ok"
      for reader in ["desk", "laptop"] { expect send(reader, "show") == "ok forward {length}" }
    }

    expect send("desk", "draw forward").starts_with("error broken")
    expect send("desk", "bye") == "ok"
    expect send("laptop", "watch").lines()[4..]
      == ["stretch 1 0 0 0 ann ann 0 0:4", "score 0 1 0 playing"]
  })
}

test "a child's first edits from several connections at once make one stretch" {
  with_server(() => {
    devices = ["desk", "laptop", "phone"]
    for device in devices { sign_in(device, "ann") }
    replies = simulate(only: [], () => tasks.map_index(3, i => {
      send(devices[i], "draw forward 1{i}\ndraw forward 2{i}")
    }))

    expect replies.all(reply => reply == "ok\nok")

    // Whichever came last, it's the second edit of one of them, and it's the one that was saved.
    winner = send("desk", "show")
    expect ["ok forward 20", "ok forward 21", "ok forward 22"].has(winner)
    for device in devices { expect send(device, "show") == winner }

    power_loss()
    start([])
    sign_in("later", "ann")
    expect send("later", "watch").lines()[4..]
      == ["stretch 1 0 0 0 ann ann 0 0:{winner.trim_prefix("ok forward ")}", "score 0 1 0 playing"]
  })
}
