import ./builder { build }
import ./pile { Crossing, Pile }
import ./reasoner { Knowledge }
import ./roofs { Roof }
import ./round { Seed }
import ./samples { alder, birch, cedar, dogwood, elm, fir, gorse }

fn lifted_and_marked(roof: Roof, seed: Seed, lifts: [Stick], marks: [(Stick, Stick)]) -> Round {
  var round = Round(roof, seed)
  round.job.lift_in_order(lifts)
  round.drawing = Pile.of(marks.map(((upper, lower)) => Crossing { upper, lower }))
  round
}

test "a stick is Blocked by what's drawn on it through an earlier stick too" {
  round = lifted_and_marked(:mill, 0, [], [(cedar, dogwood), (dogwood, alder)])
  expect verdict(round, alder, []) == :blocked([cedar, dogwood])
  expect verdict(round, alder, [dogwood]) == :blocked([cedar])
  expect verdict(round, alder, [dogwood, cedar]) == :unsure([birch, elm])
  expect verdict(round, alder, [birch, cedar, dogwood, elm]) == :safe
}

test "a card rules out its own hooked stick, and nothing unless it adds up" {
  expect verdict(lifted_and_marked(:mill, 0, [dogwood], [(cedar, dogwood)]), cedar, []) == :safe
  too_much = lifted_and_marked(:mill, 0, [dogwood], [(cedar, dogwood), (elm, dogwood)])
  expect verdict(too_much, cedar, []) == :unsure([alder, birch, dogwood, elm])
}

test "a wrong sum that adds up doesn't make a stick Safe" {
  marks: List<(Stick, Stick)> = [
    (elm, birch),
    (gorse, birch),
    (alder, dogwood),
    (elm, dogwood),
    (fir, cedar),
    (gorse, cedar),
  ]
  round = lifted_and_marked(:inn, 193, [birch, dogwood, cedar], marks)
  expect verdict(round, fir, [elm, gorse]) == :check_sums([alder, dogwood])
  expect verdict(round, fir, [elm, gorse, alder, dogwood]) == :safe
}

test "what could fall goes by the notebook, and not by the real pile" {
  // Nothing really rests on Cedar, and the reading shows that, but only once it has been marked.
  expect could_fall(lifted_and_marked(:mill, 0, [dogwood], []), cedar)
    == [alder, birch, dogwood, elm]
  expect could_fall(lifted_and_marked(:mill, 0, [dogwood], [(cedar, dogwood)]), cedar) == []
}

test "a line that blocks a stick doesn't hide the others that could fall" {
  round = lifted_and_marked(:mill, 0, [dogwood], [(cedar, dogwood), (elm, birch)])
  expect verdict(round, birch, []) == :blocked([elm])
  expect could_fall(round, birch) == [alder, cedar, dogwood, elm]
}

test "a stick that has been taken can neither fall nor bring one down" {
  var round = Round(:mill, 0)
  round.pull(cedar)
  expect could_fall(round, cedar) == [] and could_fall(round, birch) == [alder, dogwood, elm]
}

// The four verdicts in README.md's words, with the perfect player's piles.
fn slow_verdict(round: Round, known: Knowledge, stick: Stick, earlier: [Stick]) -> Verdict {
  var blocking = List<Stick>(), open = List<Stick>(), lurking = List<Stick>()
  for rival in known.sticks {
    if rival == stick or earlier.has(rival) or round.job.taken.has(rival) { continue }
    var is_ruled_out = false
    for card in round.job.readings {
      marked = known.sticks.filter(it => round.drawing.rests_on(it, card.stick))
      adds_up = (marked + [card.stick]).sum(it => round.job.weights()[it]) == card.total
      if adds_up and (card.stick == stick or marked.has(stick)) and not marked.has(rival) {
        is_ruled_out = true
      }
    }

    if round.drawing.rests_on(rival, stick) { blocking.push(rival) }
    if not is_ruled_out { open.push(rival) }
    if known.allows(rival, stick) { lurking.push(rival) }
  }

  if blocking.size > 0 { return :blocked(blocking) }
  if open.size > 0 { return :unsure(open) }
  if lurking.size > 0 { :check_sums(lurking) } else { :safe }
}

// The cards are marked with any story that fits, since random marks would seldom add up.
test "whatever is lifted, drawn and taken, each verdict is the one that a slow model gives" (
  roof: Roof,
  seed: Seed,
  extra_lifts: List<Stick>,
  story: u8,
  slip: Crossing?,
  taken: Stick,
) {
  set_time_limit(120s)
  var round = Round(roof, seed)
  round.job.lift_in_order(round.ribbons + extra_lifts)
  known = Knowledge.of(round.job.weights(), round.job.readings)
  for (lower, load) in known.stories[Int(story) % known.stories.size] {
    for upper in load { _ = round.drawing.add(Crossing { upper, lower }) }
  }

  if slip is some(line) and max(line.upper, line.lower) < roof.sticks {
    _ = round.drawing.add(line)
  }

  real = build(roof, seed).nest.pile
  order = known.sticks.sorted_by(it => real.load(it).sticks().size)
  round.job.pull_in_order(order[..taken % roof.sticks / 2])
  for gone in 0..order.size {
    for stick in order[gone..] {
      expect verdict(round, stick, order[..gone])
        == slow_verdict(round, known, stick, order[..gone])
    }
  }

  // A rival could fall if it would keep the stick from being Safe even with all the others gone.
  for stick in order.filter(it => round.job.is_in_nest(it)) {
    expect could_fall(round, stick) == known.sticks.filter(rival => {
      slow_verdict(round, known, stick, order.filter(it => it != rival)) is not :safe
    })
  }
}

// "How to play" relies on this, when it says that two sticks that name each other are in doubt.
test "once every card adds up, any rival that's named could really be on the stick" (
  roof: Roof,
  seed: Seed,
  lifts: List<Stick>,
  story: u8,
  lines: List<Crossing>,
) {
  set_time_limit(120s)
  var round = Round(roof, seed)
  round.job.lift_in_order(lifts)
  known = Knowledge.of(round.job.weights(), round.job.readings)
  marks = known.stories[Int(story) % known.stories.size]
  for (lower, load) in marks {
    for upper in load { _ = round.drawing.add(Crossing { upper, lower }) }
  }

  // Any other line may be drawn too, right or wrong, as long as it changes no card.
  for line in lines.filter(it => max(it.upper, it.lower) < roof.sticks) {
    var next = copy round.drawing
    _ = next.add(line)
    if marks.all(((lower, load)) => next.load(lower).sticks() == load) { round.drawing = next }
  }

  for stick in known.sticks {
    if verdict(round, stick, []) is :blocked(rivals) | :unsure(rivals) | :check_sums(rivals) {
      expect rivals.all(rival => known.allows(rival, stick))
    }
  }
}
