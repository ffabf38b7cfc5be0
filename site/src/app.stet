import widgets/dialog
import widgets/toasts
import widgets/tooltips
import ./controls { Controls }
import ./notebook/notebook { Notebook }
import ./play
import ./scene/scene { Scene }
import ./street { Street }

view Page() {
  <div class="page light">
    <header>
      <h1>"What Rests on What"</h1>
      <Street/>
    </header>
    // Each nest gets new elements, so that nothing slides over from the one before.
    <main key={(play.round.roof, play.round.seed)}>
      <section class="rooftop" aria-label="The rooftop">
        <Scene/>
        <Controls/>
      </section>
      <Notebook/>
    </main>
    <dialog.ConfirmDialog/>
    <toasts.ToastList/>
    <tooltips.Tooltips/>
  </div>
}
