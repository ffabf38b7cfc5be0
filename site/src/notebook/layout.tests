import ../rules/builder { build }
import ../rules/roofs { Roof }
import ../rules/round { Seed }
import ../testing/lines { points_along }

fn expect_readable(pile: Pile, count: Size = 10) {
  for is_tall in [false, true] {
    expect_laid_out(pile, Layout.of(pile, count, is_tall: is_tall))
  }
}

fn expect_laid_out(pile: Pile, layout: Layout) {
  (width, height) = (layout.paper.width, layout.paper.height)
  redrawn = Pile.of(layout.lines.map(line => line.crossing))
  for a, here in layout.places {
    expect token_width / 2.0 <= here.x <= width - token_width / 2.0
    expect token_height / 2.0 <= here.y <= height - token_height / 2.0
    expect layout.stick_at(here) == a
    for b, there in layout.places {
      expect redrawn.rests_on(a, b) == pile.rests_on(a, b)
      if pile.rests_on(a, b) { expect here.y < there.y }
      expect a == b
        or (here.x - there.x).abs() >= token_width
        or (here.y - there.y).abs() >= token_height
    }
  }

  for line in layout.lines {
    expect sticks_touched(layout, line) == [line.crossing.upper, line.crossing.lower].sorted()
    expect points_along(line).all(point => 0.0 < point.x < width and 0.0 < point.y < height)
  }
}

test "any pile is drawn upright and in full, and each line touches just its own two sticks" (
  crossings: List<Crossing>,
) {
  expect_readable(Pile.of(crossings))
}

test "so is a tower of any height, with any number of sticks on top" {
  (tower, used) = (each(1..=10), each(1..=10))
  expect_readable(Pile.of(List.filled_by(used - 1, at => Crossing {
    upper: at + 1,
    lower: min(at, tower - 1),
  })))
}

test "so is any nest's own pile" (roof: Roof, seed: Seed) {
  set_time_limit(120s)
  expect_readable(build(roof, seed).nest.pile, count: roof.sticks)
}

test "a line that follows from others is left out" {
  crossings = [
    Crossing { upper: 2, lower: 0 },
    Crossing { upper: 2, lower: 1 },
    Crossing { upper: 1, lower: 0 },
  ]
  expect Layout.of(Pile.of(crossings), 3).lines.map(line => line.crossing) == crossings[1..]
}

// A reader takes a line to join whichever sticks it touches.
fn sticks_touched(layout: Layout, line: Line) -> List<Stick> {
  points = points_along(line)
  first_sticks(layout.places.size).filter(stick => points.any(point => {
    (point.x - layout.places[stick].x).abs() <= token_width / 2.0 + 1.0
      and (point.y - layout.places[stick].y).abs() <= token_height / 2.0 + 1.0
  }))
}

// Birch and Dogwood both lie on Alder, and all three are drawn in one column.
test "a line to a stick far below doesn't seem to end on one in between" {
  layout = Layout.of(build(:castle, 13).nest.pile, 10)
  birch_on_alder = layout.lines.filter(line => line.crossing == Crossing { upper: 1, lower: 0 })
  expect birch_on_alder.map(line => sticks_touched(layout, line)) == [[0, 1]]
}

// Where the sticks go depends only on how many are in each row and on the rows in the tray, of
// which six or seven loose sticks make a second. So this tries every line that can be drawn. Each
// bit of `breaks` starts a new row.
test "there's a way between any two sticks, however the rows are filled" {
  set_time_limit(120s)
  (used, part, is_tall) = (each(2..=10), each(0..8), each(false, true))
  for breaks in 1..(1 << (used - 1)) {
    if breaks % 8 != part { continue }
    var crossings = List<Crossing>(), below = 0, start = 0
    for upper in 1..used {
      if ((breaks >> (upper - 1)) & 1) == 1 { (below, start) = (start, upper) }
      for lower in below..start { crossings.push(Crossing { upper, lower }) }
    }

    pile = Pile.of(crossings)
    for count in [used, used + 1, used + 6, used + 7].filter(it => it <= 10) {
      layout = Layout.of(pile, count, is_tall: is_tall)
      for upper in first_sticks(used) {
        for lower in first_sticks(used).filter(it => pile.rests_on(upper, it)) {
          line = route(Crossing { upper, lower }, layout.places, layout.paper.width, [])
          expect sticks_touched(layout, line) == [lower, upper]
        }
      }
    }
  }
}
