// The browser has one round, which every tab shows, and which outlasts a reload.
import test_tabs { BrowserTab, css, open_tab }
import ./sight { Display }
import ./testing/devices { Unzoomed }
import ./testing/moves { Move, make, name_in }
import ./testing/nests { forge }
import ./testing/shown { drawing_in, is_over, question_in, round_in, spill_question }
import ./testing/steps { click_each, click_if_there, switch, take_each }

with test_tabs, Display = Unzoomed {}

const other_forge = "/?roof=forge&nest=6"

// Ends the round. This order is safe in Forge 5, so the feathers then show any hint.
fn finish(tab: BrowserTab) {
  click_if_there(tab, "Dismantle the nest")
  for stick in [3, 1, 2, 0] { make(tab, :choose(stick)) }
}

// The remark, the dial and Undo, which belong to one tab.
fn own_part(tab: BrowserTab) -> (List<Text>, List<Text>, Bool) {
  (tab.texts(css(".remark")), tab.texts(css(".total")), not is_over(tab) and tab.is_enabled("Undo"))
}

type Step = move(Move) | undo | reload | reopen | follow_link(agrees: Bool)
type Steps = List<(Bool, Step)> where it.size <= 12

// The same moves are made in another browser, by a lone tab that's loaded only to change nests.
test "two tabs and their reloads play just the round that one tab would" (steps: Steps) {
  set_time_limit(120s)
  lone = open_tab(forge, browser: "lone")
  var tabs = [open_tab(forge), open_tab("/")], link = other_forge
  for (is_second, step) in steps + [(false, Step.reload)] {
    at = if is_second { 1 } else { 0 }
    (tab, other) = (copy tabs[at], copy tabs[1 - at])
    (kept, others_part) = (tab.stored(:local, "round"), own_part(other))
    match step {
      :move(move) => for either in [tab, lone] { make(either, move) }
      :undo => if own_part(tab).2 {
        for either in [tab, lone] { either.click("Undo") }
      }
      :reload => tab.reload()
      :reopen => {
        tab.close()
        tabs[at] = open_tab("/")
      }
      :follow_link(agrees) => {
        has_work = not is_over(lone) and lone.count(css(".reading, .line, .step, .stick.taken")) > 0
        tab.visit(link)
        expect tab.is_visible("Leave this nest?") == has_work
        if has_work {
          tab.click(if agrees { "Leave" } else { "Stay" })
        }

        if agrees or not has_work {
          lone.visit(link)
          click_if_there(lone, "Leave")
          link = if link == forge { other_forge } else { forge }
        }
      }
    }

    shown = round_in(lone)
    expect round_in(tabs[0]) == shown and round_in(tabs[1]) == shown
    is_changed = other.stored(:local, "round") != kept
    expect own_part(other) == if is_changed { ([], ["0"], false) } else { others_part }
    if step is :reload | :reopen { expect not is_changed }
  }

  for either in [tabs[0], lone] { finish(either) }
  expect round_in(tabs[1]) == round_in(lone) and is_over(lone)
}

// A tab that's frozen isn't told of a save, and nor is one that moves a moment after it.
test "a tab that has missed a change catches up, and makes no move on what it was showing" {
  missed = each(Move.choose(2), :hint, :switch_scale, :draw(1, 0), :plan(1))
  move = each(Move.choose(0), :hint, :switch_scale, :draw(0, 1), :clear, :plan(0))
  (tab, elsewhere) = (open_tab(forge), open_tab(forge, browser: "elsewhere"))
  for either in [tab, elsewhere] { make(either, :draw(3, 2)) }
  make(elsewhere, missed)
  newest = elsewhere.stored(:local, "round")
  tab.store(:local, "round", newest, is_heard: false)
  make(tab, move)
  expect round_in(tab) == round_in(elsewhere) and tab.stored(:local, "round") == newest
  expect own_part(tab) == ([], ["0"], false)
}

test "a tab that has missed a change to the plan doesn't follow either plan" {
  (tab, elsewhere) = (open_tab(forge), open_tab(forge, browser: "elsewhere"))
  for either in [tab, elsewhere] {
    for move in [Move.choose(2), :draw(3, 2), :plan(3), :switch_scale] { make(either, move) }
  }

  make(elsewhere, :plan(2))
  tab.store(:local, "round", elsewhere.stored(:local, "round"), is_heard: false)
  tab.click("Follow the plan")
  expect tab.is_visible("4 sticks to go") and round_in(tab) == round_in(elsewhere)
  second = open_tab("/")
  tab.click("Follow the plan")
  expect second.is_visible("2 sticks to go") and round_in(second) == round_in(tab)
}

test "a nest that's begun in one tab shows in another, and is played on from either" {
  first = open_tab("/")
  second = open_tab("/?roof=castle&nest=5")
  second.click("Lift Alder")
  expect first.texts(css("[aria-current=true]")) == ["Castle"] and first.is_visible("4 lifts left")
  expect first.texts(css(".reading h3")) == ["Alder read 157"]

  first.click("Lift Fir")
  both = round_in(first)
  expect first.is_visible("3 lifts left") and round_in(second) == both
  expect first.texts(css(".reading h3")) == ["Alder read 157", "Fir read 108"]
  for tab in [first, second] {
    tab.reload()
    tab.click("Bakery")
    expect tab.is_visible("Leave this nest?")
    tab.click("Stay")
    expect round_in(first) == both and round_in(second) == both
  }
}

test "a spill in one tab is a spill in another" {
  (first, second) = (open_tab("/"), open_tab("/"))
  click_each(first, ["Lift Birch", "Dismantle the nest", "Take Cedar"])
  for tab in [first, second] {
    expect tab.is_visible("The nest spilled") and tab.count(css(".stick[aria-disabled=true]")) == 3
    tab.press_in("Take Alder", "enter")
    expect tab.count(css(".stick.taken")) == 0 and tab.count(css("nav .won")) == 0
  }
}

test "a hint in one tab gives up the feather in another" {
  (first, second) = (open_tab("/"), open_tab("/"))
  first.click("Hint")
  click_each(second, ["Lift Birch", "Alder on Birch", "Dismantle the nest"])
  take_each(second, ["Alder", "Birch", "Cedar"])
  for tab in [first, second] {
    expect tab.texts(css(".awards li")) == ["Nest moved", "Drawing adds up", "No hints (missed)"]
    expect tab.count(css("nav .won")) == 2
  }
}

test "a tab keeps its remark, dial and Undo until another tab changes the round" {
  (first, second) = (open_tab(forge), open_tab(forge))
  click_each(first, ["Lift Cedar", "Dogwood on Cedar"])
  remark = "The scale reads 25 oz. Cedar weighs 9, so 16 oz came up with it."
  expect own_part(first) == ([remark], ["25"], true) and own_part(second) == ([], ["0"], false)

  // Neither weighing a stick again nor a save that's spelled another way changes the round.
  second.click("Lift Cedar")
  first.store(:local, "round", (first.stored(:local, "round") else "") + " ")
  expect own_part(first) == ([remark], ["25"], true)

  make(second, :draw(1, 0))
  for tab in [first, second] {
    expect drawing_in(tab) == "Dogwood rests on Cedar. Birch rests on Alder"
  }

  expect own_part(first) == ([], ["0"], false)
  first.press("ctrl+z")
  second.click("Undo")
  for tab in [first, second] {
    expect drawing_in(tab) == "Dogwood rests on Cedar" and tab.is_disabled("Undo")
  }
}

test "opening, reloading and closing a tab save nothing" {
  tab = open_tab("/")
  tab.reload()
  open_tab("/").close()
  expect tab.stored(:local, "round") is none
}

test "two tabs that move in the same instant end up with the same round" {
  (first, second) = (open_tab(forge), open_tab(forge))
  elsewhere = open_tab(forge, browser: "elsewhere")
  elsewhere.click("Lift Alder")
  first.click("Lift Cedar")

  // This is the save of a tab that hadn't yet seen Cedar's lift.
  later = elsewhere.stored(:local, "round")
  second.store(:local, "round", later)
  for tab in [first, second] {
    expect tab.texts(css(".reading h3")) == ["Alder read 33"]
      and tab.stored(:local, "round") == later
  }
}

test "a tab asks before it leaves work that it hadn't heard of" {
  (tab, elsewhere) = (open_tab("/"), open_tab(forge, browser: "elsewhere"))
  elsewhere.click("Lift Cedar")
  tab.store(:local, "round", elsewhere.stored(:local, "round"), is_heard: false)
  click_each(tab, ["Inn", "Stay"])
  expect round_in(tab) == round_in(elsewhere)
}

// The first tab is left asking whether to leave the first nest for Forge 5.
fn tabs_with_a_question() -> (BrowserTab, BrowserTab) {
  (first, second) = (open_tab("/"), open_tab("/"))
  second.click("Lift Birch")
  first.visit(forge)
  (first, second)
}

test "agreeing to leave a nest covers what another tab has since done to it" {
  (first, second) = tabs_with_a_question()
  second.click("Alder on Birch")
  first.click("Leave")
  expect second.texts(css(".token")) == ["A 2", "B 6", "C 9", "D 16"]
}

test "agreeing to leave one nest doesn't give up another that a second tab has since begun" {
  (first, second) = tabs_with_a_question()
  click_each(second, ["Castle", "Leave", "Lift Alder"])
  first.click("Leave")
  expect first.is_visible("Leave this nest?") and second.is_visible("4 lifts left")
  answer = each("Stay", "Leave")
  first.click(answer)
  expect second.is_visible(if answer == "Stay" { "4 lifts left" } else { "2 lifts left" })
  expect round_in(first) == round_in(second)
}

test "a link doesn't begin its nest again if a second tab got there first" {
  (first, second) = tabs_with_a_question()
  second.visit(forge)
  click_each(second, ["Leave", each("Hint", "Lift Cedar")])
  kept = second.stored(:local, "round")
  first.click("Leave")
  expect not first.is_visible("Leave this nest?") and first.stored(:local, "round") == kept
}

// Cedar isn't Safe in these, since Dogwood is marked on it.
fn careful_tabs() -> (BrowserTab, BrowserTab) {
  (first, second) = (open_tab(forge), open_tab(forge))
  click_each(first, ["Lift Cedar", "Dogwood on Cedar", "Dismantle the nest", switch])
  (first, second)
}

test "every tab shows the switch, and Take it takes nothing once another has taken a stick" {
  (first, second) = careful_tabs()
  expect second.is_checked(switch)
  first.click("Take Cedar")
  second.click("Take Dogwood")
  first.click("Take it")
  for tab in [first, second] {
    expect tab.is_visible("3 sticks to go")
    expect tab.texts(css(".tag text")) == ["A", "2", "B", "6", "C", "9"]
  }

  expect first.is_visible("Another tab has changed the round, so nothing was taken here.")
}

test "Take it takes nothing after any change by another tab, even one that it undid" {
  (first, second) = careful_tabs()
  first.click("Take Cedar")
  steps = each("Hint", "Back to the scale", "Plan Birch,Undo", "Mill,Leave,Dismantle the nest")
  click_each(second, steps.split(',').list())
  (kept, shown) = (second.stored(:local, "round"), round_in(second))
  first.click("Take it")
  expect first.stored(:local, "round") == kept and round_in(first) == shown
}

test "Take it takes nothing after a change that its tab hadn't heard of" {
  (tab, elsewhere) = (careful_tabs().0, open_tab(forge, browser: "elsewhere"))
  tab.click("Take Cedar")
  elsewhere.click("Dismantle the nest")
  tab.store(:local, "round", elsewhere.stored(:local, "round"), is_heard: false)
  tab.click("Take it")
  expect round_in(tab) == round_in(elsewhere)
}

test "turning the switch in another tab doesn't change the round, so Undo and a question stand" {
  (first, second) = careful_tabs()
  first.click("Take Cedar")
  second.click(switch)
  if each(false, true) {
    first.click("Take it")
    expect second.is_visible("Cedar was still holding up Dogwood.")
  } else {
    first.click("Not yet")
    expect first.is_enabled("Undo") and not first.is_checked(switch)
  }
}

test "a tab that has missed a turn of the switch asks, whichever way it was turned" {
  tab = careful_tabs().0
  is_turned_on = each(false, true)
  if is_turned_on { tab.click(switch) }
  tab.store(:local, "asks_first", "{is_turned_on}", is_heard: false)
  tab.click("Take Cedar")
  expect question_in(tab) == spill_question("Cedar", "Dogwood")
  tab.click("Not yet")
  expect tab.is_checked(switch) == is_turned_on
}

test "a tab that couldn't save the switch shows another's turn of it, and asks" {
  (first, second) = (open_tab(forge), open_tab(forge))
  click_each(first, ["Lift Cedar", "Dogwood on Cedar", "Dismantle the nest"])
  first.set_storage_full(true)
  for _ in 0..2 { first.click(switch) }
  first.set_storage_full(false)
  second.click(switch)
  expect first.is_checked(switch)
  first.click("Take Cedar")
  expect question_in(first) == spill_question("Cedar", "Dogwood")
  first.click("Not yet")
  for tab in [first, second] { expect tab.is_visible("4 sticks to go") }
}

test "a tab that couldn't save the switch asks after a turn that it hasn't heard of" {
  (tab, elsewhere) = (open_tab(forge), open_tab(forge, browser: "elsewhere"))
  for either in [tab, elsewhere] { either.click("Dismantle the nest") }
  is_saved_on = each(false, true)
  if is_saved_on { tab.click(switch) }
  tab.set_storage_full(true)
  for _ in 0..if is_saved_on { 1 } else { 2 } { tab.click(switch) }
  tab.set_storage_full(false)

  // The other tab begins with what was saved, and ends with the switch on.
  for key in tab.stored_keys(:local) { elsewhere.store(:local, key, tab.stored(:local, key)) }
  for _ in 0..if is_saved_on { 2 } else { 1 } { elsewhere.click(switch) }
  for key in elsewhere.stored_keys(:local) {
    tab.store(:local, key, elsewhere.stored(:local, key), is_heard: false)
  }

  tab.click("Take Cedar")
  expect question_in(tab).first() == "Take Cedar?"
}

test "a turn of the switch shows in every tab, even if it saves what was there already" {
  (first, second) = careful_tabs()
  is_saved_on = each(true, false)
  if not is_saved_on { first.click(switch) }
  first.set_storage_full(true)
  for tab in [first, second] { tab.click(switch) }
  first.set_storage_full(false)
  second.click(switch)
  for tab in [first, second] { expect tab.is_checked(switch) == is_saved_on }
}

test "clearing the site's data doesn't turn off a switch that couldn't be saved" {
  tab = careful_tabs().0
  tab.click(switch)
  tab.set_storage_full(true)
  tab.click(switch)
  for key in tab.stored_keys(:local) { tab.store(:local, key, none) }
  expect tab.is_visible("Your changes couldn't be saved on this device.")
  tab.set_storage_full(false)
  tab.click("Dismantle the nest")
  expect tab.is_checked(switch)
}

type SwitchStep = turn_and_save | turn_while_full | reload | look_away
type SwitchSteps = List<(Bool, SwitchStep)> where it.size <= 6

test "each tab shows the last turn that was saved or its own since, and asks just if that's on" (
  begins_on: Bool,
  steps: SwitchSteps,
) {
  set_time_limit(120s)
  tabs = [open_tab("/"), open_tab("/")]
  tabs[0].click("Dismantle the nest")
  if begins_on { tabs[0].click(switch) }
  var saved = begins_on, shown = [begins_on, begins_on]
  for (is_second, step) in steps {
    at = if is_second { 1 } else { 0 }
    tabs[at].set_storage_full(step == :turn_while_full)
    match step {
      :turn_and_save => {
        tabs[at].click(switch)
        saved = not shown[at]
        shown = [saved, saved]
      }
      :turn_while_full => {
        tabs[at].click(switch)
        shown[at] = not shown[at]
      }
      :reload => {
        tabs[at].reload()
        shown[at] = saved
      }
      :look_away => {
        tabs[at].hide()
        tabs[at].show()
      }
    }

    tabs[at].set_storage_full(false)
    expect tabs.map(tab => tab.is_checked(switch)) == shown
  }

  // Nothing rests on Alder or then on Birch, but neither is Safe.
  for at, stick in ["Alder", "Birch"] {
    tabs[at].click("Take {stick}")
    expect question_in(tabs[at]).is_empty() == not shown[at]
    click_if_there(tabs[at], "Take it")
  }
}

type Answer = take_it | not_yet | escape | enter | reload
type CarefulSteps = List<(Bool, Move, Answer)> where it.size <= 8

// The lone tab has the switch off, and leaves out each stick that the others didn't agree to take.
test "with the switch on, only Take it spills the nest, and any other answer changes nothing" (
  steps: CarefulSteps,
) {
  set_time_limit(120s)
  lone = open_tab(forge, browser: "lone")
  click_each(lone, ["Lift Cedar", "Dogwood on Cedar", "Dismantle the nest"])
  (first, second) = careful_tabs()
  for (is_second, move, answer) in steps {
    if is_over(lone) { break }
    tab = if is_second { second } else { first }
    (shown, kept) = (tab.screen(), tab.stored(:local, "round"))
    make(tab, move)
    expect not tab.is_visible("The nest spilled")
    is_asked = not question_in(tab).is_empty()
    if is_asked {
      expect move is :choose(stick) and question_in(tab)[0] == "Take {name_in(tab, stick)}?"
      match answer {
        :take_it => tab.click("Take it")
        :not_yet => tab.click("Not yet")
        :escape | :enter => tab.press(answer.name)
        :reload => tab.reload()
      }
    }

    if is_asked and answer != :take_it {
      expect tab.stored(:local, "round") == kept and (answer == :reload or tab.screen() == shown)
    } else {
      make(lone, move)
    }

    expect round_in(first) == round_in(lone) and round_in(second) == round_in(lone)
  }
}

test "where the browser can't save, each tab plays on by itself" {
  (first, second) = (open_tab(forge), open_tab(forge))
  first.set_storage_full(true)
  click_each(first, ["Lift Cedar", "Dogwood on Cedar"])
  click_each(second, ["Hint", "Castle", "Lift Alder"])
  expect first.texts(css(".total")) == ["25"] and first.is_enabled("Undo")
  finish(first)
  expect first.texts(css(".awards .won")) == ["Nest moved", "Drawing adds up", "No hints"]
  expect second.is_visible("4 lifts left")
}

test "once the browser can save again, a tab's next move saves all that it has done" {
  (first, second) = (open_tab(forge), open_tab(forge))
  first.set_storage_full(true)
  first.click("Lift Cedar")
  first.set_storage_full(false)

  // The player may have made room by clearing the site's data.
  if each(true, false) { first.store(:local, "round", none) }
  first.click("Dogwood on Cedar")
  second.click("Lift Alder")
  expect first.texts(css(".reading h3")) == ["Cedar read 25", "Alder read 33"]
  expect round_in(first) == round_in(second)
}

test "a tab that couldn't save and one that has since saved both keep their work" {
  (first, second) = (open_tab(forge), open_tab(forge))
  first.set_storage_full(true)
  first.click("Lift Cedar")
  first.set_storage_full(false)
  click_each(second, ["Castle", "Lift Alder"])
  click_each(first, ["Dogwood on Cedar", "Lift Alder"])
  expect first.texts(css(".reading h3")) == ["Cedar read 25", "Alder read 33"]
  expect first.is_visible("Your changes couldn't be saved on this device.")
  expect second.is_visible("4 lifts left")
  first.reload()
  expect round_in(first) == round_in(second) and second.is_visible("4 lifts left")
}
