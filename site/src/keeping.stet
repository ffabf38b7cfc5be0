// Keeps the round. The browser has just one, so this saves each move and takes up other tabs'.
import storage
import ./notebook/writing
import ./play
import ./rules/round { Round }
import ./rules/save { Save }

const save_key = "round"

// Everyone begins with the same nest.
const first_save = Save { roof: :bakery, seed: 15 }

live save_slot = storage.slot(save_key, first_save, on.outside_change: take_up_saved_round())

// What the browser was holding when this tab last tried to save.
var last_stored: Text? = none

pub var round = saved_round()

// By this, an open question notices another tab's change, even one that has since been undone.
pub var times_replaced = 0

// A tab that can save shows the browser's round. Only a save that was edited needs to be replayed.
tested claim @save_slot.has_failed or @save_slot.value == Save.of(@round) or saved_round() == @round

// Every change that the player makes to the round goes through here. A tab that had missed
// another's save only catches up, since the same click could now take a stick that it was meant to
// lift.
pub fn make_move(move: fn(edit Round)) {
  shown = Save.of(@round)
  catch_up()
  if Save.of(@round) != shown { return }
  var next = copy @round
  move(edit next)
  if Save.of(next) == shown { return }
  @round = next
  save_round()
}

pub fn replace_round(next: Round) {
  make_move(round => {
    round = copy next
    forget_replaced_round()
  })
}

// A tab can miss another's save, as when it's frozen.
pub fn catch_up() { @save_slot.read_again() }

fn saved_round() -> Round { @save_slot.value.replayed() }

// This never saves, so tabs that have moved at once both settle on the later save.
fn take_up_saved_round() {
  newest = saved_round()
  if newest == @round { return }
  @round = newest
  forget_replaced_round()
}

// The remark, the dial and Undo belong to this tab, and were about the round that has gone.
fn forget_replaced_round() {
  @times_replaced += 1
  play.forget_last_move()
  writing.forget_history()
}

// After a failed save, the slot hears no other tab. If one has saved since, their rounds have
// parted, and this tab's mustn't replace that one. caution.stet compares this with the others.
fn save_round() {
  stored = Storage.get(:local, save_key)
  if @save_slot.has_failed and stored is not none and stored != @last_stored { return }
  @last_stored = stored
  @save_slot.set(Save.of(@round))
}
