// Arranges a pile on the page, so that each stick is above all those that it rests on.
import ./ways { Obstacle, shortest_way }
import ../point { Point }
import ../rules/pile { Crossing, Pile }
import ../rules/sticks { Stick, first_sticks }

pub const token_width = 46.0
pub const token_height = 26.0

const tray_row_height = 44.0
const widest_gap = 104.0
const tallest_gap = 80.0
const zigzag_gap = token_height + 12.0
const line_margin = 8.0

// No line comes this near to the middle of a stick that isn't one of its two.
const clearance = Point { x: token_width / 2.0 + 5.0, y: token_height / 2.0 + 2.0 }

// The paper is stretched to fill the notebook's width, so a smaller one makes the sticks larger.
// Sticks that have no lines wait in a tray along the bottom, at most `tray_columns` to a row.
pub data Paper { width: F64, height: F64, tray_columns: Size }

const wide_paper = Paper { width: 500.0, height: 250.0, tray_columns: 10 }

// These are for narrow windows. They're all one shape, so that the cards below stay put as the
// drawing changes.
const tall_papers = [
  Paper { width: 282.0, height: 235.0, tray_columns: 5 },
  Paper { width: 342.0, height: 285.0, tray_columns: 6 },
  Paper { width: 420.0, height: 350.0, tray_columns: 8 },
  Paper { width: 498.0, height: 415.0, tray_columns: 10 },
]

// A line runs straight from each of its points to the next, and bends to get round other sticks.
pub data Line { key crossing: Crossing, points: List<Point> }
pub data Layout { paper: Paper, tray_top: F64, places: List<Point>, lines: List<Line> }

pub fn Layout.of(pile: Pile, count: Size, is_tall: Bool = false) -> Layout {
  sticks = first_sticks(count)
  loose = sticks.filter(stick => not pile.crossings.any(c => c.upper == stick or c.lower == stick))
  rows = rows_of(pile, sticks.filter(stick => not loose.has(stick)))
  paper = if is_tall { smallest_paper(rows, loose.size) } else { wide_paper }
  room = paper.tray_top(loose.size)
  gap = row_gap(room, rows.size)

  var places = List.filled(count, Point { x: 0.0, y: 0.0 })
  for at, row in loose.chunks(paper.tray_columns) {
    spread(edit places, row, paper.width, room + tray_row_height * (F64(at) + 0.5), 0.0)
  }

  for level, row in rows {
    y = room / 2.0 + gap * (F64(rows.size - 1) / 2.0 - F64(level))

    // The rows of a very tall pile zigzag, to leave room for their lines.
    lean = if gap > zigzag_gap { 0.0 } else if level % 2 == 0 { -1.0 } else { 1.0 }
    in_order = row.sorted_by(stick => middle_of_supports(pile, places, stick))
    spread(edit places, in_order, paper.width, y, lean)
  }

  // A crossing that follows from others needs no line.
  var lines = List<Line>()
  for crossing in pile.crossings.filter(c => pile.between(c.upper, c.lower) is none) {
    lines.push(route(crossing, places, paper.width, lines))
  }

  Layout { paper, tray_top: room, places, lines }
}

fn Paper.tray_top(self, loose: Size) -> F64 {
  @height - tray_row_height * F64(loose.ceil_div(@tray_columns))
}

fn row_gap(room: F64, rows: Size) -> F64 {
  min(tallest_gap, (room - token_height - 16.0) / F64(max(rows - 1, 1)))
}

// The first on which the rows needn't zigzag, and a line can pass between any two sticks.
fn smallest_paper(rows: [List<Stick>], loose: Size) -> Paper {
  fitting = tall_papers.first_where(paper => {
    row_gap(paper.tray_top(loose), rows.size) > zigzag_gap
      and rows.all(row => F64(row.size) * (token_width + 17.0) <= paper.width)
  })

  fitting else tall_papers[tall_papers.size - 1]
}

pub fn Layout.stick_at(self, point: Point) -> Stick? {
  Stick.of(try @places.find_where(place => is_over(point, place)))
}

// The nearest line, if one is near enough to be meant.
pub fn Layout.line_at(self, point: Point) -> Crossing? {
  nearest = try @lines.min_by(line => line.distance_to(point))
  if nearest.distance_to(point) <= line_margin { nearest.crossing } else { none }
}

fn Line.distance_to(self, point: Point) -> F64 {
  var least = wide_paper.width
  for at in 1..@points.size {
    least = min(least, point.distance_to(point.nearest_between(@points[at - 1], @points[at])))
  }

  least
}

fn is_over(point: Point, place: Point) -> Bool {
  (point.x - place.x).abs() < token_width / 2.0 + 2.0
    and (point.y - place.y).abs() < token_height / 2.0 + 6.0
}

// The bottom row comes first.
fn rows_of(pile: Pile, sticks: [Stick]) -> List<List<Stick>> {
  var left: List<Stick> = sticks, rows = List<List<Stick>>()
  while not left.is_empty() {
    row = left.filter(stick => not left.any(lower => pile.rests_on(stick, lower)))
    left.retain(stick => not row.has(stick))
    rows.push(row)
  }

  rows
}

fn middle_of_supports(pile: Pile, places: [Point], stick: Stick) -> F64 {
  supports = pile.crossings.filter(c => c.upper == stick).map(c => places[c.lower].x)
  ((supports.min() else 0.0) + (supports.max() else 0.0)) / 2.0
}

// A row that leans by -1 or 1 keeps to the left or the right half of the page.
fn spread(edit places: List<Point>, row: [Stick], width: F64, y: F64, lean: F64) {
  room = if lean == 0.0 { width } else { width / 2.0 }
  for at, stick in row {
    gap = min(widest_gap, room / F64(row.size))
    left = (width + (lean - 1.0) * gap * F64(row.size)) / 2.0
    places[stick] = Point { x: left + gap * (F64(at) + 0.5), y }
  }
}

// A line that touched a third stick would seem to end on it. And if two lines shared a bend, it
// wouldn't be clear which went where.
fn route(crossing: Crossing, places: [Point], width: F64, earlier: [Line]) -> Line {
  (upper, lower) = (places[crossing.upper], places[crossing.lower])
  others = places.filter(place => place != upper and place != lower)
  points = shortest_way(
    Point { x: upper.x, y: upper.y + token_height / 2.0 },
    Point { x: lower.x, y: lower.y - token_height / 2.0 },
    others.flat_map(place => bends_round(place, width)),
    others.map(place => Obstacle { middle: place, reach: clearance }),
    earlier.flat_map(line => line.points),
  )

  Line { crossing, points }
}

// These are off a stick's corners, in two lanes on each side.
fn bends_round(place: Point, width: F64) -> List<Point> {
  (near, far) = (token_width / 2.0 + 8.0, token_width / 2.0 + 18.0)
  edge = token_height / 2.0 + 6.0
  bends = [-far, -near, near, far].flat_map(across => {
    [-edge, edge].map(down => Point { x: place.x + across, y: place.y + down })
  })

  bends.filter(bend => 0.0 < bend.x < width)
}
