// Reading a child's requests, and what `draw` and `show` do with them.
import server/scenarios { close, wait, write_bytes }
import ./steps { arrive, send, with_meadow, with_server }

with scenarios

// ## Drawing

test "a child's program replaces their own, and anyone in the club can read it" {
  with_server(() => {
    arrive(["ann", "bo"])
    expect send("ann", "show") == "error missing nobody of that name has a stretch"
    expect send("ann", "draw forward 10") == "ok"
    expect send("bo", "draw turn 90") == "ok"
    expect send("bo", "draw turn 45") == "ok"
    expect send("bo", "show ann") == "ok forward 10"
    expect send("bo", "show") == "ok turn 45"
    expect send("bo", "picture").starts_with("ok <svg ")
  })
}

test "a broken or overlong program leaves the last working one in place" {
  with_server(() => {
    arrive(["ann"])
    expect send("ann", "draw forward 10") == "ok"
    expect send("ann", "draw forward 20 trun 5")
      == "error broken at column 12: expected forward, turn, face or repeat"
    expect send("ann", "draw repeat 9999 [turn 1]")
      == "error overlong a program can run 5000 commands"
    expect send("ann", "draw " + "turn 1 ".repeat(each(572, 9_000)))
      == "error overlong a program can have 4000 bytes"
    expect send("ann", "show") == "ok forward 10"
  })
}

test "draw with no commands doesn't erase a child's work" {
  with_server(() => {
    arrive(["ann"])
    expect send("ann", "draw forward 10") == "ok"
    expect send("ann", each("draw", "draw  "))
      == "error request expected draw COMMANDS, try COMMANDS, preview, aim STAR, keep, show, watch, picture or bye"
    expect send("ann", "show") == "ok forward 10"
  })
}

test "a program that's pasted on several lines replaces the old one with its first" {
  with_meadow(() => {
    arrive(["ann"])
    expect send("ann", "draw forward 100") == "ok"
    expect send("ann", "draw forward 50\nturn 90").lines() is ["ok", second]
      and second.starts_with("error request ")
    expect send("ann", "show") == "ok forward 50"
  })
}

test "a program that's cut off by a dropped connection isn't used" {
  with_server(() => {
    arrive(["ann", "bo"])
    expect send("ann", "draw forward 10") == "ok"
    _ = write_bytes("ann", "draw forward 2", 1s)
    close("ann")
    wait(1s)
    expect send("bo", "show ann") == "ok forward 10"
  })
}

// ## Slips

test "a request may have spare spaces, but its word and a name have to match exactly" {
  with_meadow(() => {
    arrive(["ann", "bo"])
    expect send("ann", "  draw   Forward  7  ") == "ok"
    for slip in ["DRAW forward 1", "draw\tforward 1"] {
      expect send("ann", slip).starts_with("error request ")
    }

    // `send` would hide spaces at the end of the reply.
    expect write_bytes("bo", "show ann\n", 1s).bytes() == "ok Forward  7\n"
    expect send("bo", "show Ann").starts_with("error missing ")
  })
}

test "a bad request of any length gets one error, at every stage of a connection" {
  stage = each("new", "signed in", "watching")
  line = each("", "hello ", "draw ", "try ", "aim ", "show ")
    .pad_end(each(0, 1_024, 1_025, 4_096, 4_097), 'x')
  with_server(() => {
    if stage != "new" { arrive(["ann"]) }
    if stage == "watching" { _ = send("ann", "watch") }

    reply = write_bytes("ann", "{line}\n", 1s)
    expect reply.bytes().starts_with("error ") and reply.bytes().count(byte => byte == '\n') == 1
    expect reply.is_closed() == (stage == "new")
  })
}

test "a typo or a long think doesn't end a child's connection, but bye does" {
  with_server(() => {
    arrive(["ann"])
    expect send("ann", "drwa forward 1").starts_with("error request")
    wait(1h, jumps: 10)
    reply = write_bytes("ann", "bye\r\n", 1s)
    expect reply.bytes() == "ok\n" and reply.is_closed()
  })
}
