fn expect_readable(pile: Pile) {
  layout = Layout.of(pile, 10)
  redrawn = Pile.of(layout.lines.map(line => line.crossing))
  for a, here in layout.places {
    expect token_width / 2.0 <= here.x <= width - token_width / 2.0
    expect token_height / 2.0 <= here.y <= height - token_height / 2.0
    expect layout.stick_at(here) == a
    for b, there in layout.places {
      expect redrawn.rests_on(a, b) == pile.rests_on(a, b)
      if pile.rests_on(a, b) { expect here.y < there.y }
      expect a == b
        or (here.x - there.x).abs() >= token_width
        or (here.y - there.y).abs() >= token_height
    }
  }
}

test "any pile is drawn upright and in full, with no sticks overlapping" (
  crossings: List<Crossing>,
) {
  expect_readable(Pile.of(crossings))
}

test "so is a tower of any height, with any number of sticks on top" {
  (tower, used) = (each(1..=10), each(1..=10))
  expect_readable(Pile.of(List.filled_by(used - 1, at => Crossing {
    upper: at + 1,
    lower: min(at, tower - 1),
  })))
}

test "a line that follows from others is left out" {
  crossings = [
    Crossing { upper: 2, lower: 0 },
    Crossing { upper: 2, lower: 1 },
    Crossing { upper: 1, lower: 0 },
  ]
  expect Layout.of(Pile.of(crossings), 3).lines.map(line => line.crossing) == crossings[1..]
}
