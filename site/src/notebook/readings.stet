// A card for each lift, on which the player works out which sticks came up.
import ./pencil
import ../play
import ../rules/clues { Clue }
import ../rules/nest { Reading }
import ../rules/sticks { Stick }
import ../woods { name, wood }

pub view Readings() {
  <ol class="readings" aria-label="Readings">
    for reading in play.job.readings { <Card reading={reading}/> }
    if play.phase == :weighing and play.job.lifts_left() > 0 {
      <li class="unused">"Lift a stick in the nest, and its reading is written here."</li>
    }
  </ol>
}

view Card(reading: Reading) {
  own = play.weights.get(reading.stick) else return
  missing = reading.total - play.drawing.load(reading.stick).weight(play.weights)

  <li class="reading">
    <header>
      <h3>"{name(reading.stick)} read {reading.total}"</h3>
      <span class="burden">"{own} + {reading.total - own} on top"</span>
      <span class="tally" class.even={missing == 0} class.over={missing < 0}>{tally(missing)}</span>
    </header>
    // Every card has every stick, so a column shows all the lifts that a stick came up in.
    <div class="choices">
      for upper in play.job.sticks() { <Choice upper={upper} lower={reading.stick}/> }
    </div>
    if reading.total > own { <Sums reading={reading} burden={reading.total - own}/> }
  </li>
}

fn tally(missing: Int) -> Text {
  if missing == 0 { return "Adds up" }
  if missing > 0 { "{missing} to find" } else { "{-missing} too much" }
}

view Choice(upper: Stick, lower: Stick) {
  weight = play.weights.get(upper) else return

  <button
    class="plain choice"
    class.hooked={upper == lower}
    class.gone={play.phase == :dismantling and play.job.taken.has(upper)}
    aria-label="{name(upper)} on {if upper == lower { "the hook" } else { name(lower) }}"
    aria-description="{weight} oz"
    aria-pressed={play.drawing.rests_on(upper, lower)}
    disabled={upper == lower or play.job.is_over()}
    on.click={pencil.toggle(upper, lower)}
  >
    <b style.background-color={wood(upper).color}>{wood(upper).letter}</b>
    "{weight}"
  </button>
}

// Does the arithmetic for anyone who asks, and leaves the reasoning to them.
view Sums(reading: Reading, burden: Int) {
  live ways = Clue.of(play.weights, reading).ways

  <details>
    <summary>"{@ways.size.with_noun("way", "ways")} to make {burden}"</summary>
    <div class="sums">
      for way in @ways key way.bits {
        above = way.sticks().filter(stick => stick != reading.stick)
        <button
          class="small sum"
          aria-pressed={play.drawing.load(reading.stick) == way}
          disabled={play.job.is_over()}
          on.click={pencil.draw_load(reading.stick, way)}
        >
          {above.map(stick => "{wood(stick).letter} {play.weights[stick]}").join(" + ")}
        </button>
      }
    </div>
  </details>
}
