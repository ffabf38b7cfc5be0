// Finds a way from one point to another, round some obstacles.
import ../point { Point }

// A rectangle, which reaches this far each way from its middle.
pub data Obstacle { middle: Point, reach: Point }

// A way would rather be this much longer than have another bend, or use a bend that's taken.
const bend_cost = 20.0
const sharing_cost = 300.0

data Way { points: List<Point>, end: Point, cost: F64 }

// The way turns only at some of `bends`, and there have to be enough of those to get through.
pub fn shortest_way(
  from: Point,
  to: Point,
  bends: [Point],
  obstacles: [Obstacle],
  taken: [Point],
) -> List<Point> {
  // This is Dijkstra's search. Each point that's still open has the best way to it so far, if any.
  var way = Way { points: [from], end: from, cost: 0.0 }
  var open: List<(Point, Way?)> = (bends + [to]).map(point => (point, none))
  while way.end != to {
    for edit entry in open {
      point = entry.0
      cost = way.cost
        + way.end.distance_to(point)
        + bend_cost
        + if taken.has(point) and point != to { sharing_cost } else { 0.0 }
      if entry.1 is some(best) and best.cost <= cost { continue }
      if obstacles.any(it => it.blocks(way.end, point)) { continue }
      entry.1 = Way { points: way.points + [point], end: point, cost }
    }

    way = open.filter_map(entry => entry.1).min_by(it => it.cost)
      else panic("the bends leave no way through")
    open.retain(entry => entry.0 != way.end)
  }

  way.points
}

// A straight line misses a rectangle if it's wholly beside it, above it or below it, or if all
// four corners are on one side of it.
fn Obstacle.blocks(self, from: Point, to: Point) -> Bool {
  half = Point { x: (to.x - from.x) / 2.0, y: (to.y - from.y) / 2.0 }
  apart = Point { x: from.x + half.x - @middle.x, y: from.y + half.y - @middle.y }
  apart.x.abs() < @reach.x + half.x.abs()
    and apart.y.abs() < @reach.y + half.y.abs()
    and (apart.x * half.y - apart.y * half.x).abs()
      < @reach.x * half.y.abs() + @reach.y * half.x.abs()
}
