// The steps that the scenes in this folder share. A scene runs the real main on a simulated
// network, disk and clock.
import server/scenarios { checkpoint, close, send_sigterm, start, write_bytes }
import ../client { Mirror }
import ../main

// ## Starting a server

pub const tokens = "TOKENS=ann:ann-0123456789abcdef,bo:bo-0123456789abcdef,cy:cy-0123456789abcdef"

// Starts a server for Ann, Bo and Cy, with a page file that has these lines.
pub fn with_page(lines: Str, autostart: Bool = true, scenario: fn()) {
  scenarios.run(
    main.main,
    autostart,
    settings: ["--listen", "127.0.0.1:8090", "--page", "small.page", tokens],
    files: [("small.page", lines)],
    scenario,
  )
}

// Starts a server for Ann, Bo and Cy, on a page with one star and one pond.
pub fn with_server(scenario: fn()) { with_page("star 0 150 15\npond 150 100 20\n", scenario) }

// Starts a server for Ann, Bo and Cy with no --page, so that it uses the built-in one.
pub fn with_meadow(scenario: fn()) {
  scenarios.run(main.main, settings: ["--listen", "127.0.0.1:8090", tokens], scenario)
}

// Restarts the server with these children in the club too.
pub fn enroll(names: [Text]) {
  start([tokens + names.map(name => ",{name}:{name}-0123456789abcdef").join("")])
}

// ## Talking to it

// Sends a line on the named connection, which stays open, and returns the lines that come back.
pub fn send(connection: Str, line: Str) -> Text {
  write_bytes(connection, "{line}\n", 10s).bytes().utf8_lossy().trim_end()
}

// Sends each of these requests, which all have to get `ok`.
pub fn send_all(connection: Str, requests: [Str]) {
  for request in requests { expect send(connection, request).starts_with("ok") }
}

pub fn receive(connection: Str) -> Text {
  write_bytes(connection, "", 1s).bytes().utf8_lossy().trim_end()
}

pub fn sign_in(connection: Str, child: Str) {
  expect send(connection, "hello {child}-0123456789abcdef") == "ok {child}"
}

// Opens a connection for each of these children, which has the child's name.
pub fn arrive(children: [Str]) {
  for child in children { sign_in(child, child) }
}

// Returns the mirror of a client that has only just connected.
pub fn complete_redraw() -> Mirror {
  sign_in("newcomer", "cy")
  redraw = Mirror(send("newcomer", "watch"))
  close("newcomer")
  redraw
}

pub const no_trial = "error missing you have no trial, so try some commands first"

pub const stale = "error stale the drawing has changed, so try again"

// ## A session on the meadow

// Signs Ann, Bo and Cy in on the meadow, with a connection called "projector" that watches.
pub fn with_projector(scenario: fn()) {
  with_meadow(() => {
    enroll(["projector"])
    arrive(["ann", "bo", "cy", "projector"])
    send_all("projector", ["watch"])
    scenario()
  })
}

// Has each child draw their program, and reads the projector's updates so that none are left.
pub fn draw_all(edits: [(Str, Str)]) {
  for (child, source) in edits { expect send(child, "draw {source}") == "ok" }
  _ = receive("projector")
}

// On the meadow, Bo's stretch ends on the first star.
pub const to_first_star: List<(Str, Str)> = [("ann", "forward 100"), ("bo", "forward 50")]

// From there, this reaches the fifth.
pub const on_to_fifth_star = "turn -99 forward 304"

// If Ann draws this instead, it swings Bo off his star and into a pond.
pub const into_pond = "forward 100 turn 60 forward 50"

pub fn ann_tries_swinging_bo() {
  expect send("ann", "try {into_pond}")
    == "ok score 0 5 1 playing; end 43.30125 125 60; moves 1; -star 1 bo; +pond 6 bo"
}
