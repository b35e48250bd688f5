// These tests run the real main on a simulated network, disk and clock.
import server/scenarios {
  checkpoint, close, power_loss, send_sigterm, set_disk_fault, start, wait, write_bytes,
}

with scenarios

const tokens = "TOKENS=ann:ann-0123456789abcdef,bo:bo-0123456789abcdef,cy:cy-0123456789abcdef"

fn with_server(scenario: fn()) {
  scenarios.run(main, settings: ["--listen", "127.0.0.1:8090", tokens], scenario)
}

// Sends a line on the named connection, which stays open, and returns the lines that come back.
fn send(connection: Str, line: Str) -> Text {
  write_bytes(connection, "{line}\n", 10s).bytes().utf8_lossy().trim_end()
}

fn sign_in(connection: Str, child: Str) {
  expect send(connection, "hello {child}-0123456789abcdef") == "ok {child}"
}

// Opens a connection for each of these children, which has the child's name.
fn arrive(children: [Str]) {
  for child in children { sign_in(child, child) }
}

test "a child's program replaces their own, and anyone in the club can read it" {
  with_server(() => {
    arrive(["ann", "bo"])
    expect send("ann", "show") == "error missing nobody of that name has a stretch"
    expect send("ann", "draw forward 10") == "ok"
    expect send("bo", "draw turn 90") == "ok"
    expect send("bo", "draw turn 45") == "ok"
    expect send("bo", "show ann") == "ok forward 10"
    expect send("bo", "show") == "ok turn 45"
  })
}

test "a broken or overlong program leaves the last working one in place" {
  with_server(() => {
    arrive(["ann"])
    expect send("ann", "draw forward 10") == "ok"
    expect send("ann", "draw forward 20 trun 5")
      == "error broken at column 12: expected forward, turn or repeat"
    expect send("ann", "draw repeat 9999 [turn 1]")
      == "error overlong a program can run 5000 commands"
    expect send("ann", "draw " + "turn 1 ".repeat(each(572, 9_000)))
      == "error overlong a program can have 4000 bytes"
    expect send("ann", "show") == "ok forward 10"
  })
}

test "nothing runs without a right token" {
  with_server(() => {
    for (hello, error) in [
      ("hello ann", "error token that isn't anyone's token\n"),
      ("hello", "error hello begin with hello and your token\n"),
      ("draw forward 1", "error hello begin with hello and your token\n"),
    ] {
      reply = write_bytes(hello, "{hello}\ndraw forward 1\n", 1s)
      expect reply.bytes() == error and reply.is_closed()
    }

    arrive(["ann"])
    expect send("ann", "show").starts_with("error missing")
  })
}

test "a typo or a long think doesn't end a child's connection, but bye does" {
  with_server(() => {
    arrive(["ann"])
    expect send("ann", "drwa forward 1").starts_with("error request")
    wait(1h, jumps: 10)
    reply = write_bytes("ann", "bye\r\n", 1s)
    expect reply.bytes() == "ok\n" and reply.is_closed()
  })
}

test "a program that's cut off by a dropped connection isn't used" {
  with_server(() => {
    arrive(["ann", "bo"])
    expect send("ann", "draw forward 10") == "ok"
    _ = write_bytes("ann", "draw forward 2", 1s)
    close("ann")
    wait(1s)
    expect send("bo", "show ann") == "ok forward 10"
  })
}

test "a program that can't be saved leaves the last one in place" {
  with_server(() => {
    arrive(["ann"])
    expect send("ann", "draw forward 10") == "ok"
    set_disk_fault(:full)
    expect send("ann", "draw forward 20").starts_with("error unsaved")
    expect send("ann", "show") == "ok forward 10"
    set_disk_fault(:ok)
    expect send("ann", "draw forward 30") == "ok"

    power_loss()
    start([])
    sign_in("later", "ann")
    expect send("later", "show") == "ok forward 30"
  })
}

test "a shutdown doesn't wait for an idle child" {
  with_server(() => {
    arrive(["ann"])
    since = checkpoint()
    send_sigterm()
    expect since.exit_codes() == [0]
    expect checkpoint().at - since.at < 1000
  })
}

test "the server won't start with a mistake in its page" {
  settings = ["--listen", "127.0.0.1:8090", "--page", "my.page", tokens]
  scenarios.run(
    main,
    autostart: false,
    settings: settings,
    files: [("my.page", "star 1 2")],
    () => {
      since = checkpoint()
      start([])
      expect since.exit_codes() == [2]
    },
  )
}

test "the server won't start with a name that isn't one word" {
  with_server(() => {
    send_sigterm()
    since = checkpoint()
    start(["TOKENS=ann lee:0123456789abcdef"])
    expect since.exit_codes() == [2]
  })
}
