// The player's notebook.
import ./readings { Readings }
import ../play
import ../rules/pile { Pile }

pub view Notebook() {
  <section class="notebook" aria-label="Notebook">
    <header>
      <h2>"Your drawing"</h2>
      if not play.job.is_over() { <Erasers/> }
    </header>
    <Readings/>
  </section>
}

view Erasers() {
  <button class="ghost small" disabled={not play.history.can_undo()} on.click={play.undo_drawing()}>
    "Undo"
  </button>
  <button
    class="ghost small"
    disabled={play.drawing.crossings.is_empty()}
    on.click={play.redraw(Pile())}
  >
    "Clear"
  </button>
}
