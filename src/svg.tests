import ./program

test "the picture shows each line, what's been hit and whose edit moved whom" {
  var picture = Drawing(page.parse("star 0 10 2\nstar 50 50 2\npond 5 20 1"))
  for (editor, source) in [("ann", ""), ("<bo>", "turn 90 forward 5"), ("ann", "forward 20")] {
    _ = picture.draw(editor, program.compile(source))
  }

  text = render(picture).text()
  expect not text.contains("\n")
  expect text.contains("points='0.00,-20.00 5.00,-20.00'")
  expect text.contains(">ann</text>") and text.contains(">&lt;bo&gt; (moved by ann)</text>")
  expect text.count("#ffc400") == 1 and text.count("#d62828") == 1
  expect text.contains("translate(5.00,-20.00) rotate(90)")
  expect text.contains("Stars: 1 of 2. Ponds: 1.")
}

test "a pond that's inside a star can be seen" {
  text = render(Drawing(page.parse("star 0 100 60\npond 30 100 10"))).text()
  (_, over_the_star) = text.cut_text("<polygon")
  expect over_the_star?.contains("<circle cx='30' cy='-100' r='10'") == true
}
