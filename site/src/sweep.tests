// The first nest has Alder (3 oz) on Birch (7 oz) on Cedar (12 oz), and a ribbon on Birch.
import test_tabs { BrowserTab, css, open_tab }

with test_tabs

const alder_is_safe = "Alder is safe to take. It came up with Birch. Anything on it would have too, and nothing else that's left did."

fn heading(tab: BrowserTab) -> Text { tab.texts(css(".words h2")).join("") }

fn remark(tab: BrowserTab) -> Text { tab.texts(css(".remark")).join("") }

fn is_scale_out(tab: BrowserTab) -> Bool { tab.count(css(".rig:not(.away)")) == 1 }

test "a hint to lift a ribbon brings the scale back" {
  tab = open_tab("/")
  for step in ["Dismantle the nest", "Hint"] { tab.click(step) }
  expect remark(tab) == "The scale is back. Lift Birch, which has a ribbon."
  expect heading(tab) == "1 lift left" and is_scale_out(tab)
  tab.click("Lift Birch")
  expect tab.texts(css(".total")) == ["10"] and heading(tab) == "0 lifts left"
  expect tab.count(css(".stick.waiting, .stick.hooked")) == 3
}

// Birch (6) and Cedar (9) are on Alder (2), and Dogwood (16) is on Cedar. With the scale out, the
// hint would be to draw Cedar's load, so this also shows that it's chosen before the scale returns.
test "a hint to lift a stick in doubt brings the scale back" {
  tab = open_tab("/?roof=forge&nest=5")
  tab.click("Lift Cedar")
  expect tab.texts(css(".total")) == ["25"]
  for step in ["Dismantle the nest", "Hint"] { tab.click(step) }
  expect remark(tab)
    == "The scale is back. Lift Alder. It isn't clear yet whether it's above or below Birch."
  expect heading(tab) == "1 lift left" and is_scale_out(tab)
  tab.click("Lift Alder")
  expect tab.texts(css(".total")) == ["33"] and tab.count(css(".fallen")) == 0
}

test "a hint to lift says nothing of a scale that's already out" {
  tab = open_tab("/")
  tab.click("Hint")
  expect remark(tab) == "Lift Birch, which has a ribbon."
}

test "a hint to take a stick says to put the scale away first, while it's out" {
  tab = open_tab("/")
  for step in ["Lift Birch", "Alder on Birch", "Hint"] { tab.click(step) }
  expect remark(tab) == "{alder_is_safe} Press \"Dismantle the nest\" first."
  expect heading(tab) == "0 lifts left" and is_scale_out(tab)
  for step in ["Dismantle the nest", "Hint"] { tab.click(step) }
  expect remark(tab) == alder_is_safe and heading(tab) == "3 sticks to go"
  tab.click("Take Alder")
  expect remark(tab) == "Alder came away cleanly."
  for step in ["Take Birch", "Take Cedar"] { tab.click(step) }
  expect tab.texts(css(".awards .won")) == ["Nest moved", "Drawing adds up"]
}

test "a hint leaves the scale away once a stick has been taken" {
  tab = open_tab("/")
  for step in ["Dismantle the nest", "Take Alder", "Hint"] { tab.click(step) }
  expect remark(tab) == "No stick looks sure to be safe. You may have to trust to luck."
  expect heading(tab) == "2 sticks to go" and not is_scale_out(tab)
}
