// Edits on a disk that's full or slow, and in a server that crashes.
import server/scenarios { power_loss, set_disk_fault, start }
import ./steps { arrive, complete_redraw, send, send_all, sign_in, with_server }

with scenarios

test "a program that can't be saved leaves the last one in place" {
  with_server(() => {
    arrive(["ann"])
    expect send("ann", "draw forward 10") == "ok"
    set_disk_fault(:full)
    expect send("ann", "draw forward 20").starts_with("error unsaved")
    expect send("ann", "show") == "ok forward 10"
    set_disk_fault(:ok)
    expect send("ann", "draw forward 30") == "ok"

    power_loss()
    start([])
    sign_in("later", "ann")
    expect send("later", "show") == "ok forward 30"
  })
}

test "a trial outlasts a save that fails" {
  with_server(() => {
    arrive(["ann"])
    send_all("ann", ["try forward 1"])
    set_disk_fault(:full)
    expect send("ann", each("keep", "draw forward 2")).starts_with("error unsaved")
    set_disk_fault(:ok)
    expect send("ann", "keep\nshow") == "ok\nok forward 1"
  })
}

// This runs many times, each with a different fault inside `simulate`.
test "whatever fails, an edit and its swing are kept whole or not at all, and a confirmed one is kept" {
  with_server(() => {
    arrive(["ann", "bo"])
    for child in ["bo", "ann"] { expect send(child, "draw forward 100") == "ok" }
    before = complete_redraw()
    var after = copy before
    after.apply("stretch 1 0 0 0 bo bo 90 0:100\nmove 2 0 100 90 bo\nhits 2\nscore 0 1 0 playing")

    request = each("draw forward 100 turn 90", "keep")
    if request == "keep" { send_all("bo", ["try forward 100 turn 90"]) }
    reply = simulate(() => send("bo", request))
    now = complete_redraw()
    expect now == after or (now == before and reply != "ok")
    if reply.starts_with("error unsaved") { expect now == before }
  })
}

test "replies and updates aren't held back while a later edit is saved" {
  with_server(() => {
    arrive(["ann"])
    _ = send("ann", "watch")
    set_disk_fault(:slow(1s))
    expect send("ann", "draw turn 1\ndraw turn 2")
      == "ok\nstretch 1 0 0 0 ann ann 1\nscore 0 1 0 playing"
  })
}

test "a try's reply isn't held back while it's kept" {
  with_server(() => {
    arrive(["ann"])
    set_disk_fault(:slow(1s))
    expect send("ann", "try turn 1\nkeep") == "ok score 0 1 0 playing; end 0 0 1; moves 0"
  })
}
