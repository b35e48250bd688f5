// Where a point is in a picture, which is to a hundredth of a step, with y growing downward.
import ./pen { Point, units_per_step }

const units_per_hundredth = units_per_step / 100

pub data Position { x: Coordinate, y: Coordinate }

// A number that's a hair below 0 keeps its sign, and is written as -0.00.
pub type Coordinate { pub readonly hundredths: Int, is_negative: Bool }

pub Coordinate is Shown {
  fn text(self) -> Text {
    (sign, size) = (if @is_negative { "-" } else { "" }, @hundredths.abs())
    "{sign}{size / 100}.{size / 10 % 10}{size % 10}"
  }
}

pub fn of(point: Point) -> Position { Position { x: rounded(point.x), y: rounded(-point.y) } }

fn rounded(units: Int) -> Coordinate {
  size = units.abs() / units_per_hundredth + (if rounds_up(units.abs()) { 1 } else { 0 })
  Coordinate { hundredths: units.sign() * size, is_negative: units < 0 }
}

// A tie goes the way of the nearest float to its steps, as it does in `F64.to_fixed`. So 173.205
// goes up, and 85.505 goes down.
fn rounds_up(units: Int) -> Bool {
  past_half = units % units_per_hundredth - units_per_hundredth / 2
  if past_half != 0 { return past_half > 0 }

  // mul_add only rounds once, so its sign is exact.
  (exact, scale) = (F64(units), F64(units_per_step))
  (exact / scale).mul_add(scale, -exact) >= 0.0
}
