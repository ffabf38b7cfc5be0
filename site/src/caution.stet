// The switch "Ask before a spill". It belongs to the browser, and is no part of the round.
import storage

live setting = storage.slot("asks_first", false)

pub live is_on = @setting.value

pub fn switch_to(is_wanted: Bool) { @setting.set(is_wanted) }

// A tab can miss another's change to the switch. So it's careful if the switch was on either here
// or in the browser.
pub fn is_called_for() -> Bool {
  was_shown_on = copy @is_on
  @setting.read_again()
  was_shown_on or @is_on
}
