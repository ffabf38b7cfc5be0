// The row of roofs to choose from.
import icons { Icon }
import ./leaving
import ./play
import ./progress
import ./rules/feathers { Feather }
import ./rules/roofs { Roof }

pub view Street() {
  <nav aria-label="Roofs">
    for roof in Roof.all { <House roof={roof}/> }
  </nav>
}

view House(roof: Roof) {
  won = progress.feathers_on(roof)

  <button
    class="plain house"
    aria-label={roof.title}
    aria-description="{roof.sticks} sticks, {won.with_noun("feather", "feathers")} won"
    aria-current={roof == play.round.roof}
    data-tip="{roof.sticks} sticks and {roof.lifts.with_noun("lift", "lifts")}"
    on.click={leaving.climb(roof)}
  >
    {roof.title}
    <span class="feathers">
      for at in 0..Feather.all.size {
        <span class.won={at < won}><Icon name={icons.feather}/></span>
      }
    </span>
  </button>
}
