// Changes to the drawing and the plan, and the Undo that takes them back.
import extra/undo { History }
import ../keeping { make_move }
import ../play
import ../rules/notes { Notes, has_step_back, step_back }
import ../rules/pile { Pile }
import ../rules/plan { Plan }
import ../rules/round { Round }

var history = History<Notes>.new()

pub live can_undo = has_step_back(copy @history, play.round)

pub fn redraw(next: Pile) { change_notes(notes => notes.drawing = copy next) }

pub fn replan(change: fn(edit Plan)) { change_notes(notes => change(edit notes.plan)) }

// Once the round is over, the drawing and the plan stay as they were.
fn change_notes(change: fn(edit Notes)) {
  if play.job.is_over() { return }
  make_move(round => {
    var notes = Notes.of(round)
    @history.change(edit notes, it => change(edit it))
    write(edit round, notes)
  })
}

pub fn undo_last_change() {
  if play.job.is_over() { return }
  make_move(round => if step_back(edit @history, round) is some(notes) { write(edit round, notes) })
}

pub fn forget_history() { @history.clear() }

fn write(edit round: Round, notes: Notes) {
  round.drawing = notes.drawing
  round.plan = notes.plan
}
