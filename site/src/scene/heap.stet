// The nest on the chimney: its straw, its sticks and the moss that hides their crossings.
import math { tau }
import random
import ./placement { along, nest_center, reach }
import ../play
import ../rules/sticks { Stick }
import ../woods { name, wood }

type Fate = waiting | hooked | taken | fallen
data Tuft { x: F64, y: F64, radius: F64, hue: Int, lightness: F64 }

const tufts = grow_moss()
const straws = [weave_straw(1), weave_straw(2), weave_straw(3)]

// The tufts are sorted from back to front, and get darker toward the bottom of the mound.
fn grow_moss() -> List<Tuft> {
  var rng = random.new(3), grown = List<Tuft>()
  for _ in 0..150 {
    (angle, spread) = (rng.float() * tau, rng.float().sqrt())
    (x, y) = (118.0 * spread * angle.cos(), 54.0 * spread * angle.sin() - 4.0)
    lightness = 34.0 - y / 7.0 - x / 40.0 + 6.0 * rng.float()
    grown.push(Tuft { x, y, radius: 7.0 + 9.0 * rng.float(), hue: rng.between(74, 98), lightness })
  }

  grown.sorted_by(tuft => tuft.y)
}

fn weave_straw(seed: Int) -> Text {
  var rng = random.new(seed), path = ""
  for _ in 0..46 {
    y = rng.between(-14, 62)
    half_width = 158 - max(y, 0) * 3 / 4
    x = rng.between(-half_width, half_width - 70)
    path.add("M {x} {y} q 35 {rng.between(0, 16)} 70 {rng.between(-16, 16)} ")
  }

  path
}

fn fate_of(stick: Stick) -> Fate {
  if play.job.taken.has(stick) { return :taken }
  if play.job.spilled_by == stick or play.job.fallen().has(stick) { return :fallen }
  if play.hooked?.stick == stick { :hooked } else { :waiting }
}

pub view Heap() {
  <g class="straw" transform="translate({nest_center.x} {nest_center.y})">
    <path d="M -146 -6 Q -136 56 -96 68 H 96 Q 136 56 146 -6 Z" fill="#4f3822"/>
    <path d={straws[0]} stroke="#6f5030"/>
    <path d={straws[1]} stroke="#94703f"/>
    <path d={straws[2]} stroke="#bd9a5c"/>
  </g>
  for stick in play.job.sticks() { <StickButton stick={stick}/> }
  <g transform="translate({nest_center.x} {nest_center.y})">
    // A new key makes the moss heave again at each lift.
    <g class="moss" class.heaving={play.hooked is not none} key={play.job.readings.size}>
      <ellipse cy="-2" rx="124" ry="58" fill="#48622b"/>
      for at, tuft in tufts key at {
        <circle
          cx={tuft.x}
          cy={tuft.y}
          r={tuft.radius}
          fill="hsl({tuft.hue} 42% {tuft.lightness}%)"
        />
      }
    </g>
  </g>
}

view StickButton(stick: Stick) {
  live fate = fate_of(stick)
  live is_in_play = @fate != :taken and not play.job.is_over()
  live has_ribbon = play.round.ribbons.has(stick)
  live place = if play.phase == :weighing {
    none
  } else {
    play.round.plan.sticks.find(stick).map(at => at + 1)
  }

  live verb = if play.phase == :weighing { "Lift" } else { "Take" }

  weight = play.weights.get(stick) else return
  tip = along(stick, play.weights.size, 1.0)
  planned = if @place is some(number) { ", number {number} in your plan" } else { "" }

  <g
    class="stick {@fate.name}"
    class.leftward={tip.x < nest_center.x}
    role="button"
    tabindex={if @is_in_play { 0 } else { -1 }}
    aria-disabled={not @is_in_play}
    aria-label="{@verb} {name(stick)}"
    aria-description="{weight} oz{if @has_ribbon { ", with a ribbon" } else { "" }}{planned}"
    on.click={play.choose(stick)}
    on.keydown.enter.prevent={play.choose(stick)}
    on.keydown.space.prevent={play.choose(stick)}
  >
    <Branch stick={stick} weight={weight} has_ribbon={@has_ribbon}/>
    <g class="tag" transform="translate({tip.x} {tip.y})">
      <circle r="40" fill="transparent"/>
      <rect class="label" x="-34" y="-17" width="68" height="34" rx="17"/>
      <circle cx="-17" r="14" fill={wood(stick).color}/>
      <text x="-17">{wood(stick).letter}</text>
      <text x="13">"{weight}"</text>
      if @place is some(number) {
        <g class="place" transform="translate(0 -32)">
          <circle r="16"/>
          <text>"{number}"</text>
        </g>
      }
    </g>
  </g>
}

// A heavier stick is thicker.
view Branch(stick: Stick, weight: Int, has_ribbon: Bool) {
  tip = reach(stick, play.weights.size)
  (length, girth) = (tip.length(), 5.0 + F64(weight).sqrt() * 1.7)
  fork = if stick % 2 == 0 { 1 } else { -1 }
  limb =
    "M 0 0 L {length * 0.5} {fork * 5} L {length * 0.7} 0 L {length} {fork * -2} l 44 {fork * 4}"
  twig = "M {length * 0.6} 0 l 22 {fork * 20} l 17 {fork * 5}"

  <g class="branch" transform="translate({nest_center.x} {nest_center.y}) rotate({tip.degrees()})">
    <path d={limb} stroke="transparent" stroke-width="44"/>
    <path d={twig} stroke="#4a3220" stroke-width="4.5"/>
    <path d={limb} stroke="#4a3220" stroke-width={girth + 4.0}/>
    <path d={limb} stroke={wood(stick).color} stroke-width={girth} opacity="0.72"/>
    <path d={limb} class="grain"/>
    if has_ribbon {
      <path
        class="ribbon"
        transform="translate({length * 0.5 + 30.0} 0) rotate({-tip.degrees()})"
        d="M 0 0 C -24 -22 -26 12 0 0 C 24 -22 26 12 0 0 l -14 22 l 8 -1 L 0 2 l 7 21 l 7 -4 Z"
      />
    }
  </g>
}
