// The switch "Ask before a spill". It belongs to the browser, and is no part of the round.
import json
import page
import storage

const switch_key = "asks_first"
const turn_key = "asks_first_turn"

// A slot whose save has failed hears no other tab. So one slot saves, and another only listens.
live saver = storage.slot(switch_key, false)
live saved = storage.slot(switch_key, false, on.outside_change: forget_unsaved())

// Each saved turn has an id, by which it's heard even if it saves what was there already.
live last_turn = storage.slot(turn_key, "", on.outside_change: forget_unsaved())

// A turn that this tab couldn't save. It stands here until any tab saves one.
var unsaved: Bool? = none

pub live is_on = @unsaved else @saved.value

pub fn switch_to(is_wanted: Bool) {
  @saver.set(is_wanted)
  if not @saver.has_failed { _ = Storage.set(:local, turn_key, json.encode(page.uuid())) }
  catch_up()
  @unsaved = if @saver.has_failed { is_wanted } else { none }
}

// Clearing the site's data, perhaps to make room, isn't a turn.
fn forget_unsaved() {
  if Storage.get(:local, switch_key) is not none { @unsaved = none }
}

fn catch_up() {
  @saved.read_again()
  @last_turn.read_again()
}

// A tab can miss another's change to the switch. So it's careful if the switch was on either here
// or in the browser.
pub fn is_called_for() -> Bool {
  was_shown_on = copy @is_on
  catch_up()
  was_shown_on or @is_on
}
