// Which star `aim` takes, and where it starts from.
import server/scenarios
import ./steps {
  ann_tries_swinging_bo, arrive, draw_all, on_to_fifth_star, send, send_all, stale, to_first_star,
  with_meadow, with_projector, with_server,
}

with scenarios

test "aim only takes a star's number, as watch writes it" {
  with_server(() => {
    arrive(["ann"])
    for number in ["0", "2", "3", "-1", "01", "+1", "1.0", "1 1", "one", "18446744073709551617"] {
      expect send("ann", "aim {number}") == "error missing no star has that number"
    }

    for request in ["aim", "aim  "] { expect send("ann", request).starts_with("error request") }
    expect send("ann", "aim  1 \r") == "ok turn 0 forward 150"
  })
}

test "on an empty drawing, aim starts from the middle, and still only takes a star" {
  with_meadow(() => {
    arrive(["ann"])
    expect send("ann", "aim 1") == "ok turn 0 forward 150"
    for request in ["aim 6", "aim 10"] { expect send("ann", request).starts_with("error missing ") }
  })
}

test "aim starts at my trial's end, or my stretch's, or the drawing's, as they now are" {
  with_server(() => {
    arrive(["ann", "bo", "cy"])
    send_all("ann", ["draw forward 10"])
    expect send("bo", "aim 1") == "ok turn 0 forward 140"
    for child in ["bo", "cy"] { send_all(child, ["draw forward 20"]) }
    expect send("bo", "aim 1") == "ok turn 0 forward 120"
    send_all("bo", ["try forward 50 turn 30"])
    expect send("bo", "aim 1") == "ok turn -30 forward 90"
    send_all("ann", ["draw forward 15"])
    expect send("bo", "aim 1") == "ok turn -30 forward 85"
    expect send("bo", "keep") == stale
  })
}

test "after a broken try, aim still starts from the last working one" {
  with_projector(() => {
    draw_all(to_first_star)
    ann_tries_swinging_bo()
    expect send("ann", "try forward").starts_with("error broken ")
    expect send("ann", "aim 2") == "ok turn 10 forward 220; pond 6"
    expect send("ann", "aim 5") == "ok turn -154 forward 344"
  })
}

test "a newcomer aims from the drawing's end, and not from another child's trial" {
  with_projector(() => {
    draw_all(to_first_star)
    ann_tries_swinging_bo()
    expect send("cy", "aim 1") == "ok turn 0 forward 0"
    expect send("cy", "aim 5") == "ok {on_to_fifth_star}"
  })
}
