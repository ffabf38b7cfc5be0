// What a player does on the page.
import test_tabs { BrowserTab }

pub const switch = "Ask before a spill"

pub fn click_each(tab: BrowserTab, targets: [Str]) {
  for target in targets { tab.click(target) }
}

pub fn tap_each(tab: BrowserTab, targets: [Str]) {
  for target in targets { tab.tap(target) }
}

pub fn click_if_there(tab: BrowserTab, target: Str) {
  if tab.count(target) > 0 { tab.click(target) }
}

pub fn plan_each(tab: BrowserTab, sticks: [Str]) {
  for stick in sticks { tab.click("Plan {stick}") }
}

pub fn take_each(tab: BrowserTab, sticks: [Str]) {
  for stick in sticks { tab.click("Take {stick}") }
}

// Moves a stick one place, by the keys.
pub fn nudge(tab: BrowserTab, stick: Str, arrow: Str) {
  tab.press_in("Move {stick}", "space")
  tab.press(arrow)
  tab.press("space")
}
