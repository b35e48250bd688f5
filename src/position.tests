// Both the text and the number have to be what a float gives.
fn check_rounds_as_a_float(millionths: Int) {
  written = (F64(millionths) / 1e6).to_fixed(2)
  expect rounded(millionths).text() == written
  expect written.replace(".", "").to_int() == rounded(millionths).hundredths
}

test "every tie on the page is rounded as a float is, and so are the numbers on each side of it" {
  for hundredths in -400_00..400_00 {
    for rest in [0, 4_999, 5_000, 5_001] { check_rounds_as_a_float(hundredths * 10_000 + rest) }
  }
}

const farthest = 64 * 5_000 * 1_000 * 1_000_000

type Reachable = Int where -farthest <= it <= farthest

test "as far as a drawing can go, a coordinate is rounded as a float is" (millionths: Reachable) {
  tie = millionths / 10_000 * 10_000 + 5_000
  for number in [millionths, tie - 1, tie, tie + 1] { check_rounds_as_a_float(number) }
}
