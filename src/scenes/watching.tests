// The updates that a watcher gets, and the mirror that they make.
import tasks
import server/scenarios
import ../client { Mirror }
import ./steps { arrive, complete_redraw, receive, send, with_server }

with scenarios

test "a watcher gets the page, then just new positions for unchanged stretches" {
  with_server(() => {
    arrive(["ann", "bo"])
    expect send("ann", "draw forward 100") == "ok"
    expect send("bo", "watch") == """
      ok
      page 800 600
      star 1 0 150 15
      pond 2 150 100 20
      stretch 1 0 0 0 ann ann 0 0:100
      score 0 1 0 playing
      """
    expect send("bo", "draw repeat 2 [forward 140 turn -30]") == """
      ok
      stretch 2 0 100 0 bo bo 300 0:140 330:140
      hits 2 1
      score 1 1 0 won
      """

    expect send("ann", "draw forward 100 turn 90") == "ok"
    expect receive("bo") == """
      stretch 1 0 0 0 ann ann 90 0:100
      move 2 0 100 90 ann
      hits 2 2
      score 0 1 1 playing
      """

    expect send("ann", "draw turn -45 forward 10") == "ok"
    expect receive("bo").lines()[1] == "move 2 -7.07107 7.07107 315 ann"

    expect send("ann", "draw turn").starts_with("error broken")
    expect receive("bo") == ""
    expect send("bo", "draw " + "x".repeat(9_000)).starts_with("error overlong")
  })
}

test "when children edit at once, every edit goes in and every mirror matches a redraw" {
  with_server(() => {
    children = ["ann", "bo", "cy"]
    arrive(children)
    var mirrors = children.map(child => Mirror(send(child, "watch")))
    simulate(only: [], () => tasks.each(edit mirrors, (i, mirror) => {
      mirror.apply(
        send(children[i], "draw forward 5{i} turn 3{i}\ndraw ]\ndraw forward 7{i} turn {i}")
      )
    }))

    redraw = complete_redraw()
    for i, child in children {
      mirrors[i].apply(receive(child))
      expect mirrors[i] == redraw
      expect send(child, "show") == "ok forward 7{i} turn {i}"
    }
  })
}

test "a watcher that stops reading holds nobody up, and then skips ahead" {
  with_server(() => {
    arrive(["ann", "bo"])
    var mirror = Mirror(send("bo", "watch"))
    for length in 100..130 {
      expect send("ann", "draw repeat 2500 [forward {length}]") == "ok"
    }

    backlog = receive("bo")
    expect backlog.count("score") < 10
    mirror.apply(backlog)
    expect mirror == complete_redraw()
  })
}
