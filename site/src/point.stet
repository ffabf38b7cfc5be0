import math { tau }

pub data Point { x: F64, y: F64 }

pub fn Point.length(self) -> F64 { (@x * @x + @y * @y).sqrt() }

pub fn Point.distance_to(self, other: Point) -> F64 {
  Point { x: other.x - @x, y: other.y - @y }.length()
}

// The nearest point to this one on the straight line between two different points.
pub fn Point.nearest_between(self, from: Point, to: Point) -> Point {
  (across, down) = (to.x - from.x, to.y - from.y)
  along = ((@x - from.x) * across + (@y - from.y) * down) / (across * across + down * down)
  share = along.clamp(0.0, 1.0)
  Point { x: from.x + across * share, y: from.y + down * share }
}

pub fn Point.degrees(self) -> F64 { @y.atan2(@x) * 360.0 / tau }
