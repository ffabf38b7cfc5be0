// The switch "Ask before a spill". It belongs to the browser, and is no part of the round.
//
// Once a slot has failed to save, it hears no other tab until it saves again. The three things that
// the page keeps each meet that in their own way, which failed_saves.tests shows side by side.
//
// - The round (keeping.stet) stays deaf on purpose, so that no tab's work replaces another's.
// - The feathers (progress.stet) do nothing about it, since the worst is that some are lost.
// - The switch has to go on hearing, or a tab could spill the nest unasked while it's on elsewhere.
import json
import page
import storage

const switch_key = "asks_first"
const turn_id_key = "asks_first_turn"

// This only saves the switch, and its value is never read, since it may have gone deaf.
live switch_writer = storage.slot(switch_key, false)

// These two never save, so they never go deaf.
live switch_reader = storage.slot(switch_key, false, on.outside_change: drop_unsaved_turn())
live turn_id_reader = storage.slot(turn_id_key, "", on.outside_change: drop_unsaved_turn())

// A turn that this tab couldn't save. It stands here until any tab saves one.
var unsaved_turn: Bool? = none

pub live is_on = @unsaved_turn else @switch_reader.value

// A tab can miss another's turn, as when it's frozen. So it asks if the switch was on either here
// or in the browser.
pub fn should_ask_before_a_spill() -> Bool {
  was_shown_on = copy @is_on
  catch_up()
  was_shown_on or @is_on
}

pub fn switch_to(is_wanted: Bool) {
  @switch_writer.set(is_wanted)
  is_saved = not @switch_writer.has_failed
  if is_saved { announce_turn() }
  catch_up()
  @unsaved_turn = if is_saved { none } else { is_wanted }
}

// A turn can save what was there already, which no browser reports to other tabs. So it also saves
// a new id. That goes through no slot, so there's none for a failure to deafen.
fn announce_turn() {
  _ = Storage.set(:local, turn_id_key, json.encode(page.uuid()))
}

// Clearing the site's data, perhaps to make room, isn't a turn.
fn drop_unsaved_turn() {
  if Storage.get(:local, switch_key) is not none { @unsaved_turn = none }
}

fn catch_up() {
  @switch_reader.read_again()
  @turn_id_reader.read_again()
}
