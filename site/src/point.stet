import math { tau }

pub data Point { x: F64, y: F64 }

pub fn Point.length(self) -> F64 { (@x * @x + @y * @y).sqrt() }

pub fn Point.distance_to(self, other: Point) -> F64 {
  Point { x: other.x - @x, y: other.y - @y }.length()
}

pub fn Point.degrees(self) -> F64 { @y.atan2(@x) * 360.0 / tau }
