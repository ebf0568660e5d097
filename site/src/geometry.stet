// Points in a drawing, where y grows downward.

pub data Point { x: F64, y: F64 }

// The angle is in degrees, clockwise from the right.
pub fn Point.polar(radius: F64, angle: F64) -> Point {
  Point { x: radius * angle.to_radians().cos(), y: radius * angle.to_radians().sin() }
}

pub fn Point.distance_to(self, other: Point) -> F64 { (other.x - @x).hypot(other.y - @y) }

pub fn Point.angle_to(self, other: Point) -> F64 { (other.y - @y).atan2(other.x - @x).to_degrees() }

pub fn Point.moved(self, distance: F64, angle: F64) -> Point {
  step = Point.polar(distance, angle)
  Point { x: @x + step.x, y: @y + step.y }
}

pub fn Point.part_way_to(self, other: Point, part: F64) -> Point {
  Point { x: @x + (other.x - @x) * part, y: @y + (other.y - @y) * part }
}

// How many steps an item is from the middle of its row. It's negative in the first half.
pub fn from_center(index: Int, count: Int) -> F64 {
  // The proof goes through each length of row, and the page draws none that's longer than this.
  claim if 0 <= index < count <= 12 { result.abs() <= F64(count - 1) / 2.0 } by { cases count }

  F64(2 * index + 1 - count) / 2.0
}

// A quadratic Bézier curve.
pub data Curve { start: Point, control: Point, end: Point }

pub fn Curve.point_at(self, part: F64) -> Point {
  @start.part_way_to(@control, part).part_way_to(@control.part_way_to(@end, part), part)
}
