// Keeps a picture's labels off each other. Everything is in hundredths of a step, which is as exact
// as the picture is, and y grows downward.

const height = 14_00
const width_per_character = 8_00

// The room that a label takes, above and to the right of the left end of its baseline.
pub data LabelBox { left: Int, baseline: Int, characters: Size }

// Whether this covers the square hundredth that's just above (x, y) and to its right. The sizes are
// written out as README.md gives them, so that a slip in a constant is noticed.
spec fn LabelBox.covers(self, x: Int, y: Int) -> Bool {
  @left <= x < @left + 8_00 * @characters and @baseline - 14_00 < y <= @baseline
}

spec fn overlap(a: LabelBox, b: LabelBox) -> Bool {
  any x: Int, y: Int { a.covers(x, y) and b.covers(x, y) }
}

proof fn overlap_by_edges(a: LabelBox, b: LabelBox) {
  spec x = max(a.left, b.left)
  spec y = min(a.baseline, b.baseline)
  claim overlap(a, b) == (a.covers(x, y) and b.covers(x, y))
}

fn LabelBox.right(self) -> Int { @left + width_per_character * @characters }

fn LabelBox.overlaps(self, other: LabelBox) -> Bool {
  claim result == overlap(self, other)

  proof overlap_by_edges(self, other)
  max(@left, other.left) < min(@right(), other.right())
    and (@baseline - other.baseline).abs() < height
}

// Returns where each label goes, given where it would be if it were alone.
pub fn stacked(wanted: [LabelBox]) -> List<LabelBox> {
  claim result.size == wanted.size

  // **Legible.** No two labels overlap.
  claim every i, box in result {
    every earlier in 0..i { not overlap(box, result[earlier]) }
  }

  // **Just far enough.** A label only moves straight down, past places where it would overlap an
  // earlier one.
  claim every i, box in result { is_pushed_down(wanted[i], box, result[..i]) }

  var placed = List<LabelBox>()
  for box in wanted { placed.push(lowered(box, placed)) }
  placed
}

spec fn is_pushed_down(from: LabelBox, to: LabelBox, earlier: [LabelBox]) -> Bool {
  to == LabelBox { ..from, baseline: to.baseline }
    and to.baseline >= from.baseline
    and every baseline in from.baseline..to.baseline {
      any other in earlier { overlap(LabelBox { ..from, baseline }, other) }
    }
}

fn lowered(wanted: LabelBox, earlier: [LabelBox]) -> LabelBox {
  claim is_pushed_down(wanted, result, earlier)
  claim every other in earlier { not overlap(result, other) }

  // Once it's below a label, that one can't be in its way again.
  var box = wanted
  loop {
    in_the_way = earlier.first_where(other => box.overlaps(other)) else return box
    below = in_the_way.baseline + height
    prove every baseline in box.baseline..below {
      overlap(LabelBox { ..wanted, baseline }, in_the_way)
    } by {
      overlap_by_edges(LabelBox { ..wanted, baseline }, in_the_way)
    }

    box.baseline = below
  }
}
