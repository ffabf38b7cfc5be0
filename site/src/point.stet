import math { tau }

pub data Point { x: F64, y: F64 }

pub fn Point.length(self) -> F64 { (@x * @x + @y * @y).sqrt() }

pub fn Point.degrees(self) -> F64 { @y.atan2(@x) * 360.0 / tau }
