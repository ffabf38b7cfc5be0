// Where things are in the scene. A stick's place depends only on its letter, so the picture gives
// away nothing about the pile.
import math { tau }
import ../point { Point }
import ../rules/sticks { Stick }

pub const nest_center = Point { x: 320.0, y: 362.0 }

// From the middle of the nest to the tip of a stick.
pub fn reach(stick: Stick, count: Size) -> Point {
  angle = tau * (0.545 + F64(stick) / F64(count))
  Point { x: 250.0 * angle.cos(), y: 140.0 * angle.sin() }
}

// The point that's this share of the way out along a stick.
pub fn along(stick: Stick, count: Size, share: F64) -> Point {
  tip = reach(stick, count)
  Point { x: nest_center.x + tip.x * share, y: nest_center.y + tip.y * share }
}
