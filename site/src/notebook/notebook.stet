// The player's notebook.
import widgets/tabs
import ./diagram { Diagram, Sketchpad }
import ./planner { Planner }
import ./readings { Readings }
import ./writing
import ../play
import ../rules/pile { Pile }

table Sheet | title: Str {
  truth     | "Under the moss"
  drawing   | "Your drawing"
}

pub view Notebook() {
  <section class="notebook" aria-label="Notebook">
    if play.job.uncovered() is some(pile) {
      <Comparison pile={pile}/>
    } else {
      <header>
        <h2>"Your drawing"</h2>
        <Erasers/>
      </header>
      <Sketchpad/>
    }
    <Readings/>
    <Planner/>
  </section>
}

view Erasers() {
  <button class="ghost small" disabled={not writing.can_undo} on.click={writing.undo_last_change()}>
    "Undo"
  </button>
  <button
    class="ghost small"
    disabled={play.drawing.crossings.is_empty()}
    on.click={writing.redraw(Pile())}
  >
    "Clear"
  </button>
}

view Comparison(pile: Pile) {
  var sheet = Sheet.truth

  <tabs.Tabs
    id="sheets"
    aria-label="Piles"
    items={Sheet.all}
    selected={@sheet}
    on.select={@sheet = value}
  >
    view label(item) { {item.title} }
  </tabs.Tabs>
  <tabs.Panel id="sheets">
    <Diagram pile={if @sheet == :truth { pile } else { play.drawing }}/>
  </tabs.Panel>
}
