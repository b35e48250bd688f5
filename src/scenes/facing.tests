// The `face` command, in a child's own stretch and in the ones after it.
import server/scenarios { send_sigterm, start }
import ../client { Mirror }
import ./steps {
  arrive, complete_redraw, draw_all, receive, send, send_all, sign_in, with_projector, with_server,
}

with scenarios

// Ann's second program replaces her face, so Bo starts at 0 100 with a heading of 60.
const to_a_slant: List<(Str, Str)> = [
  ("ann", "turn 37 face 0 forward 150"),
  ("ann", "forward 100 turn 60"),
]

// Bo's second face swings Cy onto the first star.
const facing_up: List<(Str, Str)> =
  to_a_slant + [("bo", "face 270 forward 300"), ("cy", "forward 50"), ("bo", "face 0")]

test "a face undoes an earlier turn, is sent with @, and is shown as it was written" {
  with_projector(() => {
    expect send("ann", "draw turn 37 face 0 forward 150") == "ok"
    expect receive("projector")
      == "stretch 1 0 0 0 ann ann @0 @0:150\nhits 1 1\nscore 1 5 0 playing"
    expect send("ann", "show") == "ok turn 37 face 0 forward 150"
  })
}

test "face points the pen on the page, however it's written, and in a repeat too" {
  with_projector(() => {
    draw_all(to_a_slant)
    for face in ["face 90", "FACE -270", "face 450"] {
      expect send("bo", "try {face} forward 50") == "ok score 0 5 0 playing; end 50 100 90; moves 0"
    }

    expect send("bo", "try forward 20 repeat 3 [face 0 forward 10 turn 90 forward 10]")
      == "ok score 0 5 0 playing; end 47.3205 140 90; moves 0"
  })
}

test "the next stretch goes on from the heading that was faced" {
  with_projector(() => {
    draw_all(to_a_slant + [("bo", "face 270 forward 300")])
    expect send("cy", "draw forward 50") == "ok"
    expect receive("projector")
      == "stretch 3 -300 100 270 cy cy 0 0:50\nhits 3 5\nscore 1 5 0 playing"

    expect send("bo", "draw face 0") == "ok"
    expect receive("projector")
      == "stretch 2 0 100 60 bo bo @0\nmove 3 0 100 0 bo\nhits 3 1\nscore 1 5 0 playing"
  })
}

test "a swing bends a stretch that has a face, but still sends just its new start" {
  with_server(() => {
    arrive(["ann", "bo", "cy"])
    send_all("ann", ["draw turn 90"])
    send_all("bo", ["draw forward 100 face 90 forward 140"])
    send_all("cy", ["draw turn 0"])
    var mirror = Mirror(send("cy", "watch"))

    send_all("ann", ["draw turn 0"])
    swing = receive("cy")
    expect swing == """
      stretch 1 0 0 0 ann ann 0
      move 2 0 0 0 ann
      hits 2 2
      move 3 140 100 90 ann
      score 0 1 1 playing
      """
    mirror.apply(swing)
    expect mirror == complete_redraw()
  })
}

test "a new heading goes no further than a stretch that begins with face" {
  with_server(() => {
    arrive(["ann", "bo", "cy"])
    send_all("ann", ["draw turn 0"])
    send_all("bo", ["draw face 0 forward 150"])
    send_all("cy", ["draw forward 1", "watch"])

    expect send("ann", "try turn 45\nkeep") == "ok score 1 1 0 won; end 0 0 45; moves 1\nok"
    expect receive("cy") == "stretch 1 0 0 0 ann ann 45\nmove 2 0 0 45 ann\nscore 1 1 0 won"
  })
}

test "aim turns from the heading that a trial faces" {
  with_projector(() => {
    draw_all(to_a_slant)
    expect send("bo", "try face 270") == "ok score 0 5 0 playing; end 0 100 270; moves 0"
    expect send("bo", "aim 5") == "ok turn 0 forward 300"
  })
}

test "a trial with a face is kept as it was previewed" {
  with_projector(() => {
    draw_all(to_a_slant)
    expect send("bo", "try face 270 forward 300")
      == "ok score 1 5 0 playing; end -300 100 270; moves 0; +star 5 bo"

    previewed = send("bo", "preview")
    expect send("bo", "keep") == "ok" and send("bo", "picture") == previewed
    expect previewed.contains("points='0.00,-100.00 -300.00,-100.00'")
    expect receive("projector")
      == "stretch 2 0 100 60 bo bo @270 @270:300\nhits 2 5\nscore 1 5 0 playing"
  })
}

test "nothing comes of a face with a bad number, or of too many faces" {
  with_projector(() => {
    draw_all(facing_up)
    for source in ["face", "face up", "face 1.5", "face 9223372036854775808"] {
      expect send("bo", "draw {source}").starts_with("error broken ")
    }

    expect send("bo", "try repeat 2500 [face 0]") == "ok score 1 5 0 playing; end 0 100 0; moves 0"
    expect send("bo", "draw repeat 2500 [face 0] face 0").starts_with("error overlong ")
    expect receive("projector") == ""

    send_sigterm()
    start([])
    sign_in("later", "ann")
    expect send("later", "show bo") == "ok face 0"
  })
}

test "a drawing with a face has the same picture after a restart" {
  with_projector(() => {
    draw_all(facing_up)
    picture = send("ann", "picture")
    send_sigterm()
    start([])
    sign_in("later", "ann")
    expect send("later", "picture") == picture
  })
}
