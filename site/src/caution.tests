// "Ask before a spill", in one tab. caution_tabs.tests has several, and question.tests has where
// the question opens and how it's answered.
import test_tabs { css, open_blank_tab, open_tab }
import ./testing/nests { bakery, forge, mark_bakery, open_marked_mill, open_misread_inn }
import ./testing/shown { order_in, question_in, spill_question }
import ./testing/steps { click_each, plan_each, switch }

with test_tabs

test "the switch comes with the scale away, and while it's off nothing is asked" {
  tab = open_tab(bakery)
  expect not tab.is_visible(switch)
  tab.click("Dismantle the nest")
  expect tab.is_visible(switch) and not tab.is_checked(switch)
  if each(false, true) { click_each(tab, [switch, switch]) }
  tab.click("Take Cedar")
  expect question_in(tab) == [] and tab.is_visible("Cedar was still holding up Alder and Birch.")
}

test "Not yet, Escape and Enter cost nothing, and Safe sticks come away at once" {
  tab = open_tab(bakery)
  mark_bakery(tab)
  (shown, kept) = (tab.screen(), tab.stored(:local, "round"))
  for key in [none, some("escape"), some("enter")] {
    tab.click("Take Birch")
    expect question_in(tab) == spill_question("Birch", "Alder")
    if key is some(pressed) { tab.press(pressed) } else { tab.click("Not yet") }
    expect tab.is_visible("3 sticks to go") and tab.is_visible("Back to the scale")
    expect tab.screen() == shown and tab.stored(:local, "round") == kept
  }

  for stick in ["Alder", "Birch", "Cedar"] {
    tab.click("Take {stick}")
    expect question_in(tab) == []
  }

  expect tab.count(css(".awards .won")) == 3
}

test "Take it spills the nest just as choosing the stick would have" {
  tab = open_marked_mill()
  click_each(tab, ["Dismantle the nest", switch, "Take Alder"])
  expect question_in(tab) == spill_question("Alder", "Birch, Cedar and Dogwood")
  tab.click("Take it")
  if each(false, true) { tab.reload() }
  expect tab.is_visible("Alder was still holding up Birch, Cedar and Dogwood.")
  expect tab.has_text(css(".words"), "Alder's verdict would have been Blocked.")
}

test "with a wrong sum marked, the question names more sticks than the verdict does" {
  tab = open_misread_inn()
  click_each(tab, ["Dismantle the nest", switch])
  for stick in ["Elm", "Gorse"] {
    tab.click("Take {stick}")
    expect question_in(tab) == [] and tab.is_visible("{stick} came away cleanly.")
  }

  tab.click("Take Fir")
  expect question_in(tab) == spill_question("Fir", "Alder and Dogwood")
  click_each(tab, ["Not yet", "Take Cedar"])
  expect question_in(tab) == spill_question("Cedar", "Alder, Dogwood and Fir")
  tab.click("Take it")
  expect tab.is_visible("Cedar was still holding up Alder, Dogwood and Fir.")
  expect tab.is_visible(
    "At the head of the plan, Cedar's verdict would have been Blocked. You've drawn Fir on it."
  )
}

test "a save of the switch from before turns had ids still turns it on" {
  tab = open_blank_tab()
  tab.store(:local, "asks_first", "true")
  tab.visit(bakery)
  tab.click("Dismantle the nest")
  expect tab.is_checked(switch) and tab.stored(:local, "asks_first_turn") is none
  tab.click("Take Cedar")
  expect question_in(tab) == spill_question("Cedar", "Alder and Birch")
}

// Nothing really rests on Alder, or on Cedar once Birch has gone.
test "a stick that would only come away by luck is asked about too, and the last one isn't" {
  tab = open_tab("/")
  click_each(tab, ["Dismantle the nest", switch, "Take Alder"])
  expect question_in(tab) == spill_question("Alder", "Birch and Cedar")
  tab.click("Take it")
  expect tab.texts(css(".remark")) == ["Alder came away cleanly."]
  click_each(tab, ["Take Birch", "Take it", "Take Cedar"])
  expect tab.is_visible("You moved 3 sticks with 0 lifts.")
}

test "following never asks, and Not yet leaves the plan and Undo alone" {
  tab = open_marked_mill()
  plan_each(tab, ["Cedar", "Birch", "Dogwood", "Alder", "Elm"])
  click_each(tab, ["Dismantle the nest", switch, "Follow the plan"])
  expect question_in(tab) == [] and tab.has_text(css(".remark"), "Birch stopped the plan.")

  // Alder is Safe in its own place, but not at the head of the plan.
  tab.click("Take Alder")
  expect question_in(tab) == spill_question("Alder", "Birch and Dogwood")
  tab.press("ctrl+z")
  tab.click("Not yet")
  expect tab.is_visible("4 sticks to go") and order_in(tab) == ["Birch", "Dogwood", "Alder", "Elm"]
  tab.click("Undo")
  expect order_in(tab) == ["Birch", "Dogwood", "Alder"] and tab.is_checked(switch)
}

test "lifting never asks, a reload takes nothing, and the switch outlasts the nest" {
  tab = open_tab(forge)
  click_each(tab, ["Dismantle the nest", switch, "Back to the scale", "Lift Cedar"])
  expect question_in(tab) == [] and tab.texts(css(".total")) == ["25"]
  click_each(tab, ["Dogwood on Cedar", "Dismantle the nest", "Take Cedar"])
  expect question_in(tab) == spill_question("Cedar", "Dogwood")
  tab.reload()
  expect question_in(tab) == [] and tab.is_visible("4 sticks to go")
  tab.click("Back to the scale")
  expect tab.is_visible("1 lift left")
  click_each(tab, ["Mill", "Leave", "Dismantle the nest"])
  expect tab.is_checked(switch)
  tab.click("Bakery")
  expect question_in(tab) == [] and tab.texts(css("[aria-current=true]")) == ["Bakery"]
}

test "where the browser can't save, the switch still works" {
  tab = open_tab("/")
  tab.set_storage_full(true)
  click_each(tab, ["Dismantle the nest", switch, "Take Cedar", "Not yet", "Take Cedar"])
  expect question_in(tab) == spill_question("Cedar", "Alder and Birch")
}
