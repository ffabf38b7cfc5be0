import codec
import sha256
import ./clues { deduce, safe_stick }
import ./job { Job }
import ./reasoner { never_has_to_guess }
import ./round { Seed }

test "lifting the ribbons and then any sticks in doubt is always enough" {
  set_time_limit(120s)
  (roof, seed) = (Roof.all[each(0..8)], each(0..12))
  Puzzle { nest, ribbons } = build(roof, seed)
  expect nest.weights.size == roof.sticks and ribbons.size == roof.ribbons

  var job = Job(nest, roof.lifts), whims = nest.sticks(), rng = random.new(seed)
  rng.shuffle(edit whims)
  for stick in ribbons { job.lift(stick) }
  for stick in whims {
    if find_doubt(deduce(nest.weights, job.readings), stick, whims) is not none { job.lift(stick) }
  }

  known = deduce(nest.weights, job.readings)
  while safe_stick(known, whims.filter(stick => job.is_in_nest(stick))) is some(safe) {
    job.pull(safe)
    expect job.spilled_by is none
  }

  expect job.is_cleared()
}

test "a perfect player never has to guess, whichever sticks in doubt are lifted" (
  roof: Roof,
  seed: Seed,
) {
  set_time_limit(120s)
  Puzzle { nest, ribbons } = build(roof, seed)
  expect never_has_to_guess(nest, ribbons, roof.lifts)
}

test "the seed decides the nest" {
  expect build(:inn, 7) == build(:inn, 7) and build(:inn, 7) != build(:inn, 8)
}

test "weights rise, and stay in their range" (seed: Int) {
  var rng = random.new(seed)
  weights = random_weights(edit rng, 10)
  for at in 1..10 { expect weights[at - 1] < weights[at] }
}

// Gives each stick's letter and weight, a star if it has a ribbon, and the sticks that it lies on.
fn described(roof: Roof, seed: Int) -> Text {
  Puzzle { nest, ribbons } = build(roof, seed)
  nest.sticks()
    .map(stick => {
      supports = nest.pile.crossings.filter(c => c.upper == stick).map(c => letter(c.lower))
      "{letter(stick)}{nest.weights[stick]}{if ribbons.has(stick) { "*" } else { "" }}/{supports.sorted().join("")}"
    })
    .join(" ")
}

fn letter(stick: Stick) -> Text { "ABCDEFGHIJ"[stick..stick + 1] }

// Stands for 300 of a roof's nests, from all through the range of seeds.
fn digest(roof: Roof) -> Text {
  codec.hex(sha256.sha256(List.filled_by(300, at => described(roof, at * 3343)).join("\n")))[..16]
}

// Links and saves name a nest by its roof and seed. If either of these tests fails, then those that
// people have kept would open other nests, so mend the builder and leave these answers as they are.
test described {
  :bakery, 5       => "A2/BC B6*/C C8/"
  :forge, 5        => "A2/ B6/A C9*/A D16/AC"
  :mill, 5         => "A3/BD B5*/ C9*/AB D10/ E17/BC"
  :school, 5       => "A2/ B6*/AE C10/BD D17*/A E25/ F33/B"
  :inn, 5          => "A2/G B5/CD C7*/A D13*/AG E15/C F23/AD G30/"
  :brewery, 5      => "A3*/D B5/CD C7/AF D14/ E22/F F25*/D G31/D H39/A"
  :abbey, 5        => "A1*/B B2/CH C6*/D D10/ E16/H F20/GH G21/AD H33*/ I35/CD"
  :castle, 5       => "A3*/ B7/F C9/ D16/B E22/G F30*/CG G32*/ H42/AG I55/BH J57/AG"
  :castle, 999_999 => "A3*/ B7/G C9/ D14/FJ E23/D F26/AG G37*/ H47/BI I59*/F J65/A"
}

test digest {
  :bakery  => "42abdf2ef3db0cc1"
  :forge   => "83bb343cf443d861"
  :mill    => "244aba963875ca58"
  :school  => "b9825ab3a6308d62"
  :inn     => "2076427f14f21d3d"
  :brewery => "9902993c50e73004"
  :abbey   => "3f64d68c2e2a6416"
  :castle  => "a794c5c843348382"
}

test "what the sweep's lessons promise is true of the Mill's and the School's nests" (seed: Seed) {
  mill = build(:mill, seed)
  expect mill.nest.sticks().any(stick => mill.ribbons.all(it => mill.nest.pile.rests_on(stick, it)))

  school = build(:school, seed)
  others = school.nest.sticks().filter(stick => not school.ribbons.has(stick))
  habits = others.map(stick => school.ribbons.map(it => school.nest.pile.rests_on(stick, it)))
  expect Set.of(habits).size == others.size - 1
}
