// "Ask before a spill", with several tabs open.
import test_tabs { BrowserTab, css, open_tab }
import ./sight { Display }
import ./testing/devices { Unzoomed }
import ./testing/moves { Move, make, name_in }
import ./testing/nests { forge }
import ./testing/shown { is_over, question_in, round_in, spill_question }
import ./testing/steps { click_each, click_if_there, switch }

with test_tabs, Display = Unzoomed {}

// Cedar isn't Safe in these, since Dogwood is marked on it.
fn careful_tabs() -> (BrowserTab, BrowserTab) {
  (first, second) = (open_tab(forge), open_tab(forge))
  click_each(first, ["Lift Cedar", "Dogwood on Cedar", "Dismantle the nest", switch])
  (first, second)
}

test "every tab shows the switch, and Take it takes nothing once another has taken a stick" {
  (first, second) = careful_tabs()
  expect second.is_checked(switch)
  first.click("Take Cedar")
  second.click("Take Dogwood")
  first.click("Take it")
  for tab in [first, second] {
    expect tab.is_visible("3 sticks to go")
    expect tab.texts(css(".tag text")) == ["A", "2", "B", "6", "C", "9"]
  }

  expect first.is_visible("Another tab has changed the round, so nothing was taken here.")
}

test "Take it takes nothing after any change by another tab, even one that it undid" {
  (first, second) = careful_tabs()
  first.click("Take Cedar")
  steps = each("Hint", "Back to the scale", "Plan Birch,Undo", "Mill,Leave,Dismantle the nest")
  click_each(second, steps.split(',').list())
  (kept, shown) = (second.stored(:local, "round"), round_in(second))
  first.click("Take it")
  expect first.stored(:local, "round") == kept and round_in(first) == shown
}

test "Take it takes nothing after a change that its tab hadn't heard of" {
  (tab, elsewhere) = (careful_tabs().0, open_tab(forge, browser: "elsewhere"))
  tab.click("Take Cedar")
  elsewhere.click("Dismantle the nest")
  tab.store(:local, "round", elsewhere.stored(:local, "round"), is_heard: false)
  tab.click("Take it")
  expect round_in(tab) == round_in(elsewhere)
}

test "turning the switch in another tab doesn't change the round, so Undo and a question stand" {
  (first, second) = careful_tabs()
  first.click("Take Cedar")
  second.click(switch)
  if each(false, true) {
    first.click("Take it")
    expect second.is_visible("Cedar was still holding up Dogwood.")
  } else {
    first.click("Not yet")
    expect first.is_enabled("Undo") and not first.is_checked(switch)
  }
}

test "a tab that has missed a turn of the switch asks, whichever way it was turned" {
  tab = careful_tabs().0
  is_turned_on = each(false, true)
  if is_turned_on { tab.click(switch) }
  tab.store(:local, "asks_first", "{is_turned_on}", is_heard: false)
  tab.click("Take Cedar")
  expect question_in(tab) == spill_question("Cedar", "Dogwood")
  tab.click("Not yet")
  expect tab.is_checked(switch) == is_turned_on
}

test "a tab that couldn't save the switch asks after a turn that it hasn't heard of" {
  (tab, elsewhere) = (open_tab(forge), open_tab(forge, browser: "elsewhere"))
  for either in [tab, elsewhere] { either.click("Dismantle the nest") }
  is_saved_on = each(false, true)
  if is_saved_on { tab.click(switch) }
  tab.set_storage_full(true)
  for _ in 0..if is_saved_on { 1 } else { 2 } { tab.click(switch) }
  tab.set_storage_full(false)

  // The other tab begins with what was saved, and ends with the switch on.
  for key in tab.stored_keys(:local) { elsewhere.store(:local, key, tab.stored(:local, key)) }
  for _ in 0..if is_saved_on { 2 } else { 1 } { elsewhere.click(switch) }
  for key in elsewhere.stored_keys(:local) {
    tab.store(:local, key, elsewhere.stored(:local, key), is_heard: false)
  }

  tab.click("Take Cedar")
  expect question_in(tab).first() == "Take Cedar?"
}

test "a turn of the switch shows in every tab, even if it saves what was there already" {
  (first, second) = careful_tabs()
  is_saved_on = each(true, false)
  if not is_saved_on { first.click(switch) }
  first.set_storage_full(true)
  for tab in [first, second] { tab.click(switch) }
  first.set_storage_full(false)
  second.click(switch)
  for tab in [first, second] { expect tab.is_checked(switch) == is_saved_on }
}

test "clearing the site's data doesn't turn off a switch that couldn't be saved" {
  tab = careful_tabs().0
  tab.click(switch)
  tab.set_storage_full(true)
  tab.click(switch)
  for key in tab.stored_keys(:local) { tab.store(:local, key, none) }
  expect tab.is_visible("Your changes couldn't be saved on this device.")
  tab.set_storage_full(false)
  tab.click("Dismantle the nest")
  expect tab.is_checked(switch)
}

type SwitchStep = turn_and_save | turn_while_full | reload | look_away
type SwitchSteps = List<(Bool, SwitchStep)> where it.size <= 6

test "each tab shows the last turn that was saved or its own since, and asks just if that's on" (
  begins_on: Bool,
  steps: SwitchSteps,
) {
  set_time_limit(120s)
  tabs = [open_tab("/"), open_tab("/")]
  tabs[0].click("Dismantle the nest")
  if begins_on { tabs[0].click(switch) }
  var saved = begins_on, shown = [begins_on, begins_on]
  for (is_second, step) in steps {
    at = if is_second { 1 } else { 0 }
    tabs[at].set_storage_full(step == :turn_while_full)
    match step {
      :turn_and_save => {
        tabs[at].click(switch)
        saved = not shown[at]
        shown = [saved, saved]
      }
      :turn_while_full => {
        tabs[at].click(switch)
        shown[at] = not shown[at]
      }
      :reload => {
        tabs[at].reload()
        shown[at] = saved
      }
      :look_away => {
        tabs[at].hide()
        tabs[at].show()
      }
    }

    tabs[at].set_storage_full(false)
    expect tabs.map(tab => tab.is_checked(switch)) == shown
  }

  // Nothing rests on Alder or then on Birch, but neither is Safe.
  for at, stick in ["Alder", "Birch"] {
    tabs[at].click("Take {stick}")
    expect question_in(tabs[at]).is_empty() == not shown[at]
    click_if_there(tabs[at], "Take it")
  }
}

type Answer = take_it | not_yet | escape | enter | reload
type CarefulSteps = List<(Bool, Move, Answer)> where it.size <= 8

// The lone tab has the switch off, and leaves out each stick that the others didn't agree to take.
test "with the switch on, only Take it spills the nest, and any other answer changes nothing" (
  steps: CarefulSteps,
) {
  set_time_limit(120s)
  lone = open_tab(forge, browser: "lone")
  click_each(lone, ["Lift Cedar", "Dogwood on Cedar", "Dismantle the nest"])
  (first, second) = careful_tabs()
  for (is_second, move, answer) in steps {
    if is_over(lone) { break }
    tab = if is_second { second } else { first }
    (shown, kept) = (tab.screen(), tab.stored(:local, "round"))
    make(tab, move)
    expect not tab.is_visible("The nest spilled")
    is_asked = not question_in(tab).is_empty()
    if is_asked {
      expect move is :choose(stick) and question_in(tab)[0] == "Take {name_in(tab, stick)}?"
      match answer {
        :take_it => tab.click("Take it")
        :not_yet => tab.click("Not yet")
        :escape | :enter => tab.press(answer.name)
        :reload => tab.reload()
      }
    }

    if is_asked and answer != :take_it {
      expect tab.stored(:local, "round") == kept and (answer == :reload or tab.screen() == shown)
    } else {
      make(lone, move)
    }

    expect round_in(first) == round_in(lone) and round_in(second) == round_in(lone)
  }
}
