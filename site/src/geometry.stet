// Points and areas as SVG has them, where y goes down. Angles are in radians, and go clockwise.

pub const half_turn = 3.141592653589793

pub data Point { x: F64, y: F64 }

// `x` and `y` are its top left corner.
pub data Area { x: F64, y: F64, width: F64, height: F64 }

pub const origin = Point { x: 0.0, y: 0.0 }

pub fn degrees(angle: F64) -> F64 { angle * 180.0 / half_turn }

pub fn Point.toward(self, angle: F64, distance: F64) -> Point {
  Point { x: @x + distance * angle.cos(), y: @y + distance * angle.sin() }
}

pub fn Point.halfway_to(self, other: Point) -> Point {
  Point { x: (@x + other.x) / 2.0, y: (@y + other.y) / 2.0 }
}

pub fn Point.distance_to(self, other: Point) -> F64 { (other.x - @x).hypot(other.y - @y) }
pub fn Point.angle_to(self, other: Point) -> F64 { (other.y - @y).atan2(other.x - @x) }
pub fn Point.text(self) -> Text { "{@x.to_fixed(1)} {@y.to_fixed(1)}" }

pub fn Area.around(center: Point, reach: F64) -> Area {
  Area { x: center.x - reach, y: center.y - reach, width: 2.0 * reach, height: 2.0 * reach }
}

// The smallest area that has both.
pub fn Area.joined(self, other: Area) -> Area {
  (x, y) = (min(@x, other.x), min(@y, other.y))
  right = max(@x + @width, other.x + other.width)
  bottom = max(@y + @height, other.y + other.height)
  Area { x, y, width: right - x, height: bottom - y }
}
