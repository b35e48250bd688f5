// The dots, labels and caption of `picture` and `preview`.
import server/scenarios
import ../svg_reader { Label, labels_in }
import ./steps { arrive, enroll, send, send_all, with_meadow, with_page }

with scenarios

test "after a square, the next child's label is below the last one" {
  with_meadow(() => {
    arrive(["ann", "bo", "cy"])
    square = "repeat 4 [forward 100 turn 90]"
    send_all("ann", ["draw {square}"])
    send_all("bo", ["draw forward 50"])
    send_all("ann", ["draw {square} turn 45"])
    send_all("cy", ["draw forward 5"])

    picture = send("cy", "picture")
    expect labels_in(picture) == [
      Label { words: "ann", x: 7_00, y: -7_00 },
      Label { words: "bo (moved by ann)", x: 7_00, y: 7_00 },
      Label { words: "cy", x: 42_36, y: -42_36 },
    ]
    expect picture.count("<circle cx='0.00' cy='0.00' r='4'") == 2
  })
}

test "a preview's labels only move if they have to, and are the picture's" {
  with_meadow(() => {
    enroll(["di"])
    arrive(["ann", "bo", "cy", "di"])
    send_all("ann", ["draw repeat 3 [forward 100 turn 120]"])
    send_all("bo", ["draw turn 90 forward 23"])
    send_all("cy", ["draw forward 30"])
    send_all("di", ["try forward 5"])

    previewed = send("di", "preview")
    expect labels_in(previewed) == [
      Label { words: "ann", x: 7_00, y: -7_00 },
      Label { words: "bo", x: 7_00, y: 7_00 },
      Label { words: "cy", x: 30_00, y: 7_00 },
      Label { words: "di", x: 60_00, y: -7_00 },
    ]
    expect send("di", "keep\npicture") == "ok\n{previewed}"
  })
}

test "a dot that's a hair to the left of the middle is at -0.00, and its label is placed from 0" {
  with_meadow(() => {
    arrive(["ann", "bo"])
    send_all("ann", ["draw turn 1 repeat 3 [forward 100 turn 120]"])
    send_all("bo", ["draw forward 5"])

    picture = send("bo", "picture")
    expect picture.contains("<circle cx='-0.00' cy='0.00' r='4'")
    expect labels_in(picture)
      == [Label { words: "ann", x: 7_00, y: -7_00 }, Label { words: "bo", x: 7_00, y: 7_00 }]
  })
}

// Bo starts at an x of exactly 173.205, or of exactly 85.505.
test "a dot that's halfway between two hundredths may go either way, and its label follows it" {
  (source, dot, x, y) = each(
    ("turn 60 forward 200", "cx='173.21' cy='-100.00'", 180_21, -107_00),
    ("turn 20 forward 250", "cx='85.50' cy='-234.92'", 92_50, -241_92),
  )
  with_meadow(() => {
    arrive(["ann", "bo"])
    send_all("ann", ["draw {source}"])
    send_all("bo", ["draw forward 5"])

    picture = send("bo", "picture")
    expect picture.contains("<circle {dot} r='4'")
    expect labels_in(picture)[1] == Label { words: "bo", x, y }
  })
}

test "a preview's caption has the trial's score, and the picture's doesn't until it's kept" {
  with_page("star 0 150 15", () => {
    arrive(["ann"])
    send_all("ann", ["try forward 150"])
    won = ">Every star, and no ponds. You did it!</text>"
    expect send("ann", "preview").contains(won)
    expect send("ann", "picture").contains(">Stars: 0 of 1. Ponds: 0.</text>")
    expect send("ann", "keep") == "ok"
    expect send("ann", "picture").contains(won)
  })
}
