import test_tabs { BoundingBox, BrowserTab, css, open_tab }
import ../testing/devices { is_on_screen }
import ../testing/nests { forge, open_marked_mill, open_misread_inn }
import ../testing/shown { order_in, plan_in }
import ../testing/steps { click_each, nudge, plan_each }
import ../woods { Wood }

with test_tabs

test "a stick is Unsure until a card that adds up rules out its rivals" {
  tab = open_tab("/?roof=mill&nest=0")
  unsure: List<Text> = ["Cedar: Unsure (Alder, Birch, Dogwood, Elm)"]
  expect plan_in(tab) == []
  tab.click("Plan Cedar")
  expect plan_in(tab) == unsure and tab.is_visible("2 lifts left")
  click_each(tab, ["Lift Alder", "Lift Dogwood"])
  expect plan_in(tab) == unsure
  tab.click("Cedar on Dogwood")
  expect plan_in(tab) == ["Cedar: Safe"]
  tab.click("Elm on Dogwood")
  expect plan_in(tab) == unsure and tab.is_visible("11 too much")
  tab.click("Undo")
  expect plan_in(tab) == ["Cedar: Safe"]
}

test "two sticks in doubt name each other, until a lift settles it" {
  tab = open_tab(forge)
  click_each(tab, ["Lift Cedar", "Dogwood on Cedar"])
  plan_each(tab, ["Dogwood", "Cedar", "Alder", "Birch"])
  expect plan_in(tab) == ["Dogwood: Safe", "Cedar: Safe", "Alder: Unsure (Birch)", "Birch: Safe"]
  nudge(tab, "Alder", "down")
  expect plan_in(tab) == ["Dogwood: Safe", "Cedar: Safe", "Birch: Unsure (Alder)", "Alder: Safe"]
  tab.click("Lift Birch")
  expect tab.is_visible("Birch read 6") and tab.texts(css(".tally")) == ["Adds up", "Adds up"]
  expect plan_in(tab) == ["Dogwood: Safe", "Cedar: Safe", "Birch: Safe", "Alder: Safe"]
}

test "a wrong sum that adds up gets Check your sums" {
  tab = open_misread_inn()
  plan_each(tab, ["Elm", "Gorse", "Fir", "Cedar", "Alder", "Dogwood", "Birch"])
  expect tab.texts(css(".tally")) == ["Adds up", "Adds up", "Adds up"]
  expect plan_in(tab) == [
    "Elm: Safe",
    "Gorse: Safe",
    "Fir: Check your sums (Alder, Dogwood)",
    "Cedar: Check your sums (Alder, Dogwood)",
    "Alder: Safe",
    "Dogwood: Safe",
    "Birch: Safe",
  ]
}

test "each verdict is put in the right words" {
  tab = open_misread_inn()
  plan_each(tab, ["Elm", "Birch", "Gorse", "Fir", "Alder", "Cedar"])

  // This rubs out a mark, so that Dogwood's card no longer counts.
  tab.click("Alder on Dogwood")
  expect tab.texts(css(".step p")) == [
    "Elm Unsure No card rules out Gorse.",
    "Birch Blocked You've drawn Gorse on it.",
    "Gorse Safe",
    "Fir Check your sums The readings could also put Alder and Dogwood on it.",
    "Alder Unsure No card rules out Cedar and Dogwood.",
    "Cedar Check your sums The readings could also put Dogwood on it.",
  ]
}

test "the keys add, move and remove sticks, and never lift or take one" {
  tab = open_tab("/")
  if each(false, true) { tab.click("Dismantle the nest") }
  for stick in ["Cedar", "Alder", "Birch"] { tab.press_in("Plan {stick}", "enter") }
  nudge(tab, "Birch", "up")
  expect order_in(tab) == ["Cedar", "Birch", "Alder"] and tab.is_focused("Move Birch")
  tab.press_in("Remove Cedar from the plan", "enter")
  expect order_in(tab) == ["Birch", "Alder"] and tab.texts(css(".position")) == ["1", "2"]
  tab.press_in("Plan Birch", "space")
  expect order_in(tab) == ["Alder"] and tab.count(css(".reading, .taken, .fallen")) == 0
}

test "a mouse or a finger moves a stick" {
  tab = open_tab("/")
  plan_each(tab, ["Alder", "Birch", "Cedar"])
  if each(false, true) {
    tab.drag("Move Cedar", "Move Alder")
  } else {
    tab.tap("Move Cedar")
    tab.tap(css(".step strong", text: "Alder"))
  }

  expect order_in(tab) == ["Cedar", "Alder", "Birch"]
  tab.click("Undo")
  expect order_in(tab) == ["Alder", "Birch", "Cedar"]
}

// The stick's row can be read, and the picks are there for the next one.
fn expect_row_and_picks(tab: BrowserTab, stick: Str, width: Int, height: Int) {
  (row, picks) =
    (tab.bounding_box(css(".steps > li:last-of-type")), tab.bounding_box(css(".picks")))
  expect order_in(tab).last() == stick and not row.overlaps(picks)
  expect is_on_screen(row, width, height) and is_on_screen(picks, width, height)
}

test "on a laptop, a stick's verdict can be read as soon as it's planned" {
  tab = open_marked_mill()
  tab.resize(1280, 800)
  for stick in ["Cedar", "Birch", "Dogwood", "Alder", "Elm"] {
    tab.click("Plan {stick}")
    expect_row_and_picks(tab, stick, 1280, 800)
  }
}

test "a plan that outgrows the window still shows its newest verdict, and the picks" {
  set_time_limit(120s)
  (width, height) = each((1280, 500), (390, 620))
  tab = open_tab("/?roof=castle&nest=5")
  tab.resize(width, height)
  for wood in Wood.all {
    tab.click("Plan {wood.title}")
    expect_row_and_picks(tab, wood.title, width, height)
  }
}

test "the plan shows in every tab, is work to lose, and Undo never returns a taken stick" {
  (one, two) = (open_tab(forge), open_tab(forge))
  plan_each(one, ["Dogwood", "Cedar"])
  expect order_in(two) == ["Dogwood", "Cedar"]
  two.reload()
  two.click("Bakery")
  expect two.is_visible("Leave this nest?")
  two.click("Stay")
  expect order_in(two) == ["Dogwood", "Cedar"]

  click_each(one, ["Lift Cedar", "Dogwood on Cedar"])
  nudge(one, "Cedar", "up")
  expect plan_in(one) == ["Cedar: Blocked (Dogwood)", "Dogwood: Safe"]
  one.click("Undo")
  expect order_in(one) == ["Dogwood", "Cedar"] and one.texts(css(".tally")) == ["Adds up"]
  click_each(one, ["Dismantle the nest", "Take Dogwood"])
  expect plan_in(one) == ["Cedar: Safe"] and plan_in(two) == ["Cedar: Safe"]

  // The mark goes, and then Cedar. Planning Dogwood has left nothing to take back.
  for left in [1, 0, 0] {
    one.press("ctrl+z")
    expect order_in(one) == List.filled(left, "Cedar") and one.is_enabled("Undo") == (left > 0)
    expect one.is_visible("3 sticks to go") and one.is_disabled("Plan Dogwood")
  }
}

test "Undo passes over a change that concerned only a stick that has been taken" {
  tab = open_tab("/")
  plan_each(tab, ["Cedar", "Birch", "Alder"])
  click_each(tab, ["Remove Alder from the plan", "Dismantle the nest", "Take Alder", "Undo"])
  expect order_in(tab) == ["Cedar"]
}

test "a hint leaves the plan alone, and a new nest has none" {
  tab = open_tab("/")
  plan_each(tab, ["Cedar", "Alder"])
  tab.click("Hint")
  expect order_in(tab) == ["Cedar", "Alder"]
  click_each(tab, ["Forge", "Leave"])
  expect order_in(tab) == [] and tab.is_disabled("Undo")
}
