import icons { Icon }
import widgets/dialog
import widgets/shortcuts
import widgets/toasts
import widgets/tooltips
import ./caution
import ./controls { Controls }
import ./help { Help }
import ./keeping
import ./leaving
import ./notebook/notebook { Notebook }
import ./notebook/writing
import ./play
import ./progress
import ./question { WithQuestions }
import ./rules/advice { advise }
import ./rules/builder { build }
import ./rules/job { Job }
import ./rules/round { Round }
import ./rules/save { Save }
import ./rules/verdicts { could_fall }
import ./scene/scene { Scene }
import ./sight { BrowserDisplay, Display }
import ./street { Street }

with Display = BrowserDisplay {}

// A Job keeps its pile private, and these stop the page from getting round that, by building the
// nest again, by trying a move on a copy of the job, or by replaying a save that it has made up.
claim never uses build except [Round.new]
claim never uses Job.lift except [play.choose, Save.replayed]
claim never uses Job.pull except [play.take_by_hand, play.follow_plan, Save.replayed]
claim never uses play.take_by_hand except [play.choose]
claim never uses Save.replayed except [keeping.saved_round]

// With the switch on, a stick is taken by hand only if nothing could fall, or if the player has
// just agreed to take that very stick. The only other move that takes one is following the plan,
// which never spills the nest.
claim before play.take_by_hand(_, stick) {
  caution.should_ask_before_a_spill returned false
    or could_fall(_, stick) returned []
    or question.agrees_to_take(stick, _) returned true
}

// Advice comes only from the call that gives up the feather for no hints.
claim never uses advise except [play.give_hint]

// A nest with work on it is only replaced if the player has agreed to that.
claim never uses Round.new except [leaving.begin, Save.replayed]

claim before leaving.begin(_, _) {
  Round.has_work_to_lose returned false or dialog.confirm returned true
}

// Every question is kept on the screen, and clear of the finger.
claim never uses dialog.confirm except [question.ask]

// The round is saved only by a move, which first looks for another tab's.
claim never uses Storage.set except [keeping.save_round, progress.record, caution.switch_to]
claim never uses keeping.save_round except [keeping.make_move]

type Command = undo | help

const commands = [
  shortcuts.Command { id: Command.undo, label: "Undo", keys: "mod+z" },
  shortcuts.Command { id: Command.help, label: "How to play", keys: "?" },
]

view Page() {
  var shows_help = false
  var listener = shortcuts.Listener()

  fn run(command: Command) {
    match command {
      :undo => writing.undo_last_change()
      :help => @shows_help = true
    }
  }

  <WithQuestions
    class="page light"
    on.keydown={if @listener.press(event, commands) is some(command) { run(command) }}
  >
    <header>
      <h1>"What Rests on What"</h1>
      <button class="ghost small" on.click={run(:help)}>
        <Icon name={icons.book_open}/>"How to play"
      </button>
      <Street/>
    </header>
    // Each nest gets new elements, so that nothing slides over from the one before.
    <main key={(play.round.roof, play.round.seed)}>
      <div class="holder">
        <section class="rooftop" aria-label="The rooftop">
          <Scene/>
          <Controls/>
        </section>
      </div>
      <Notebook/>
    </main>
    if @shows_help { <Help on.close={@shows_help = false}/> }
    <toasts.ToastList/>
    <tooltips.Tooltips/>
  </WithQuestions>
}
