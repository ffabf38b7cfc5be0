// For the tests of where the drawing's lines run.
import ../notebook/layout { Line }
import ../point { Point }

// A hundred points on each stretch of a line, as the page draws it.
pub fn points_along(line: Line) -> List<Point> {
  var points = List<Point>()
  for at in 1..line.points.size {
    (from, to) = (line.points[at - 1], line.points[at])
    for step in 0..=100 {
      share = F64(step) / 100.0
      points.push(Point {
        x: from.x + (to.x - from.x) * share,
        y: from.y + (to.y - from.y) * share,
      })
    }
  }

  points
}
