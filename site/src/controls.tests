// Taking a nest apart with a plan.
import test_tabs { BrowserTab, css, open_blank_tab, open_tab }
import ./rules/roofs { Roof }
import ./testing/devices { is_on_screen, open_phone, scroll_to_foot, scroll_to_top }
import ./testing/nests { forge, open_marked_mill, open_misread_inn }
import ./testing/shown { order_in, plan_in }
import ./testing/steps { click_each, nudge, plan_each, switch, take_each, tap_each }
import ./woods { Wood }

with test_tabs

// These settle Castle 5.
const castle_lifts = ["Lift Alder", "Lift Fir", "Lift Gorse", "Lift Birch", "Lift Hazel"]

// The numbered tags, as in "B 4 1" for Birch, which weighs 4 and is first.
fn numbered_tags(tab: BrowserTab) -> List<Text> {
  tab.texts(css(".tag:has(.place) text")).chunks(3).map(parts => parts.join(" "))
}

test "following the plan stops at a stick that isn't Safe, and clears the nest once all are" {
  tab = open_marked_mill()
  plan_each(tab, ["Cedar", "Birch", "Dogwood", "Alder", "Elm"])
  expect plan_in(tab)
    == ["Cedar: Safe", "Birch: Unsure (Dogwood)", "Dogwood: Safe", "Alder: Safe", "Elm: Safe"]
  expect not tab.is_visible("Follow the plan") and numbered_tags(tab) == []
  tab.click("Dismantle the nest")
  expect numbered_tags(tab) == ["A 1 4", "B 4 2", "C 6 1", "D 10 3", "E 11 5"]

  tab.click("Follow the plan")
  expect tab.texts(css(".remark")) == [
    "Cedar came away cleanly. Birch stopped the plan. Its verdict was Unsure. No card rules out Dogwood.",
  ]
  expect tab.is_disabled("Follow the plan") and tab.is_visible("4 sticks to go")
  expect numbered_tags(tab) == ["A 1 3", "B 4 1", "D 10 2", "E 11 4"]
  expect tab.attribute("Take Birch", "aria-description") == "4 oz, number 1 in your plan"

  nudge(tab, "Dogwood", "up")
  expect plan_in(tab) == ["Dogwood: Safe", "Birch: Safe", "Alder: Safe", "Elm: Safe"]
  tab.click("Follow the plan")
  expect tab.is_visible("You moved 5 sticks with 2 lifts.")
    and not tab.is_visible("Follow the plan")
  expect tab.count(css(".awards .won")) == 3 and tab.count(css("[aria-label=Mill] .won")) == 3
}

// Nothing really rests on Birch here, but the reading doesn't show that.
test "following neither takes nor skips a stick that would only have come away by luck" {
  tab = open_tab(forge)
  click_each(tab, ["Lift Cedar", "Dogwood on Cedar"])
  plan_each(tab, ["Dogwood", "Birch", "Cedar"])
  click_each(tab, ["Dismantle the nest", "Follow the plan"])
  expect plan_in(tab) == ["Birch: Unsure (Alder, Cedar)", "Cedar: Safe"]
  tab.click("Take Birch")
  expect plan_in(tab) == ["Cedar: Safe"] and tab.is_enabled("Follow the plan")
}

test "a spill gives the stick's verdict, planned or not, and fixes the plan" {
  tab = open_marked_mill()
  tab.click("Plan Alder")
  expect plan_in(tab) == ["Alder: Blocked (Birch, Cedar, Dogwood)"]
  click_each(tab, ["Dismantle the nest", "Take Cedar"])
  expect plan_in(tab) == ["Alder: Blocked (Birch, Dogwood)"]
  expect tab.count(css(".planner button")) > 0
  tab.click("Take Birch")
  tab.press("ctrl+z")
  if each(false, true) { tab.reload() }
  expect tab.is_visible("Birch was still holding up Dogwood.")
  expect tab.is_visible(
    "At the head of the plan, Birch's verdict would have been Unsure. No card rules out Dogwood."
  )
  expect order_in(tab) == ["Alder"] and tab.count(css(".planner button")) == 0
}

test "a spill gives the verdict from the head of the plan, and not from the stick's own place" {
  tab = open_marked_mill()
  plan_each(tab, ["Cedar", "Dogwood"])
  click_each(tab, ["Dismantle the nest", "Take Dogwood"])
  expect tab.is_visible(
    "At the head of the plan, Dogwood's verdict would have been Blocked. You've drawn Cedar on it."
  )
  expect plan_in(tab) == ["Cedar: Safe", "Dogwood: Safe"]
}

test "an order that's safe whichever sum is right can be followed, with the wrong one marked" {
  (tab, order) = (open_misread_inn(), ["Elm", "Alder", "Dogwood", "Gorse", "Fir", "Birch", "Cedar"])
  plan_each(tab, order)
  expect plan_in(tab) == order.map(stick => "{stick}: Safe")
  click_each(tab, ["Dismantle the nest", "Follow the plan"])
  expect tab.is_visible("You moved 7 sticks with 3 lifts.")
}

test "a save from before plans opens with an empty one, and Clear leaves a plan alone" {
  tab = open_blank_tab()
  tab.store(
    :local,
    "round",
    `{"roof":"forge","seed":5,"lifted":[2],"pulled":[],"drawn":[{"upper":3,"lower":2}],"had_hint":false,"is_scale_away":true}`,
  )
  tab.visit("/")
  expect tab.is_visible("4 sticks to go")
    and plan_in(tab) == []
    and tab.is_disabled("Follow the plan")
  plan_each(tab, ["Dogwood", "Cedar"])
  tab.click("Clear")
  expect plan_in(tab) == ["Dogwood: Unsure (Alder, Birch, Cedar)", "Cedar: Unsure (Alder, Birch)"]
  expect tab.is_disabled("Follow the plan")
  click_each(tab, ["Undo", "Follow the plan"])
  expect tab.is_visible("2 sticks to go") and tab.is_disabled("Follow the plan")
  expect tab.texts(css(".remark")) == ["Dogwood and Cedar came away cleanly."]
}

// No number touches a letter, a weight or another number, and all are in the window.
fn expect_clear_tags(tab: BrowserTab, count: Int) {
  numbers = tab.bounding_boxes(css(".place"))
  others = tab.bounding_boxes(css(".tag > text"))
  expect numbers.size == count and others.size == 2 * count
  for number in numbers {
    expect numbers.count(it => it.overlaps(number)) == 1
      and not others.any(it => it.overlaps(number))
  }

  controls = [tab.bounding_box("Follow the plan"), tab.bounding_box(css(".caution"))]
  for box in numbers + others + controls { expect is_on_screen(box, 390, 800) }
}

test "the largest nest is planned by finger, and its tags and the button fit a phone together" {
  set_time_limit(120s)
  tab = open_phone("/?roof=castle&nest=5")
  tap_each(tab, castle_lifts)
  expect tab.texts(css(".reading h3"))
    == ["Alder read 157", "Fir read 108", "Gorse read 261", "Birch read 78", "Hazel read 97"]
  tap_each(tab, [
    "Ivy on Hazel", "Ivy on Birch", "Dogwood on Birch", "Birch on Fir", "Hazel on Alder",
    "Juniper on Alder", "Elm on Gorse", "Fir on Gorse", "Hazel on Gorse", "Juniper on Gorse",
  ])

  order = ["Ivy", "Dogwood", "Birch", "Hazel", "Juniper", "Fir", "Alder", "Elm", "Gorse", "Cedar"]
  for stick in order { tab.tap("Plan {stick}") }
  expect plan_in(tab) == order.map(stick => "{stick}: Safe")
  expect not tab.overflows_horizontally(css("html, .notebook, .planner, .step"))

  tab.tap("Dismantle the nest")
  scroll_to_top(tab)
  expect_clear_tags(tab, 10)
  tab.tap("Follow the plan")
  expect tab.is_visible("You moved 10 sticks with 5 lifts.")
}

test "on a phone, an Undo is on the screen with the plan's first stick" {
  set_time_limit(120s)
  (tab, undo) = (open_phone("/?roof=castle&nest=5"), "Undo the last change")
  expect tab.is_disabled(undo)
  tap_each(tab, castle_lifts)
  order: List<Text> = Wood.all.map(it => "{it.title}")
  for stick in order { tab.tap("Plan {stick}") }
  (button, first) = (tab.bounding_box(undo), tab.bounding_box(css(".steps > li:first-of-type")))
  expect is_on_screen(button, 390, 800) and is_on_screen(first, 390, 800)
  expect not tab.bounding_box(css(".planner .top")).overlaps(first)
  tab.tap(undo)
  expect order_in(tab) == order[..9]

  tap_each(tab, ["Plan Juniper", "Dismantle the nest", switch])
  scroll_to_top(tab)
  expect_clear_tags(tab, 10)
}

test "on every roof, the longest verdicts and the numbered tags can be read on a phone" {
  set_time_limit(120s)
  roof = each(Roof.all)
  tab = open_phone("/?roof={roof.name}&nest=5")
  plan_each(tab, Wood.all[..roof.sticks].map(it => it.title[..]))
  expect not tab.overflows_horizontally(css("html, .notebook, .planner, .step"))
  tab.click("Dismantle the nest")
  scroll_to_top(tab)
  expect_clear_tags(tab, roof.sticks)
}

// Castle 5, with every lift made and every stick planned.
fn open_long_notebook() -> BrowserTab {
  tab = open_phone("/?roof=castle&nest=5", 1280, 800)
  click_each(tab, castle_lifts)
  plan_each(tab, ["Ivy"] + Wood.all.map(it => it.title[..]).filter(it => it != "Ivy"))
  tab.click("Dismantle the nest")
  tab
}

// Scrolls from the top to the last of the buttons, or by the window's height if that's less.
fn expect_controls_in_reach(tab: BrowserTab, width: Int, height: Int) {
  tab.resize(width, height)
  scroll_to_top(tab)
  row = tab.bounding_box(css(".controls .row"))
  tab.scroll_by(css("h1"), 0.0, (row.y + row.height + 1.0 - F64(height)).clamp(0.0, F64(height)))
  for box in tab.bounding_boxes(css(".remark, .controls button")) {
    expect is_on_screen(box, width, height)
  }
}

fn expect_nest_beside_the_end(tab: BrowserTab, width: Int, height: Int) {
  tab.resize(width, height)
  scroll_to_foot(tab)
  for box in tab.bounding_boxes(css(".stick, .controls button, .steps > li:last-of-type")) {
    expect is_on_screen(box, width, height)
  }
}

test "the nest's buttons are a short scroll away in a short window, and stay in a tall one" {
  set_time_limit(120s)
  tab = open_long_notebook()
  expect_controls_in_reach(tab, 915, 412)
  expect_controls_in_reach(tab, 1093, 500)
  expect_nest_beside_the_end(tab, 1280, 800)
}

// These have the longest remark over a long notebook, and the longest words under a short one.
fn open_wordy(has_long_notebook: Bool) -> BrowserTab {
  if has_long_notebook {
    tab = open_long_notebook()
    click_each(tab, ["Ivy on Hazel", "Follow the plan"])
    expect tab.has_text(css(".remark"), "Alder stopped the plan.")
    return tab
  }

  tab = open_phone("/")
  click_each(tab, ["Lift Birch", "Alder on Birch", "Hint"])
  expect tab.has_text(css(".remark"), "Press \"Dismantle the nest\" first.")
  tab
}

test "in any wide window or upright phone, a window's height of scrolling shows the controls" {
  set_time_limit(120s)
  tab = open_wordy(each(true, false))
  width = each(540, 667, 864, 865, 1093, 1900)
  for height in [320, 375, 408, 409, 500, 600] { expect_controls_in_reach(tab, width, height) }
  for upright in [(320, 454), (390, 664)] { expect_controls_in_reach(tab, upright.0, upright.1) }
}

test "wherever the nest and its controls fit, they stay beside the notebook" {
  set_time_limit(120s)
  tab = open_long_notebook()
  for width in [865, 1280, 1900] {
    for height in [610, 700, 900] {
      expect_nest_beside_the_end(tab, width, height)
      tab.scroll_by(css(".controls"), 0.0, -150.0)
      expect is_on_screen(tab.bounding_box(css(".rooftop")), width, height)
    }
  }
}

test "the words follow the last roof from its lifts to its end, where no roof comes next" {
  tab = open_tab("/?roof=castle&nest=5")
  invitation = "Lift a stick in the nest, and its reading is written here."
  click_each(tab, ["Lift Alder", "Lift Fir", "Lift Gorse"])
  expect tab.texts(css(".guidance"))[0].ends_with("Now lift only sticks that are still in doubt.")
  expect tab.is_visible(invitation)
  click_each(tab, ["Lift Birch", "Lift Hazel"])
  expect not tab.is_visible(invitation)
  expect tab.texts(css(".guidance"))
    == ["Mark which sticks came up, work out a safe order, and then dismantle the nest."]

  tab.click("Dismantle the nest")
  order = ["Ivy", "Dogwood", "Birch", "Hazel", "Juniper", "Fir", "Alder", "Elm", "Gorse", "Cedar"]
  take_each(tab, order)
  expect tab.is_visible("You moved 10 sticks with 5 lifts.")
  expect tab.texts(css(".awards .won")) == ["Nest moved", "No hints"]
  expect tab.texts(css(".controls button:not(.ghost)")) == ["Try another nest"]
  expect tab.is_visible("No stick is left in it.")
}
