// The browser has one round, which every tab shows, and which outlasts a reload.
import test_tabs { BrowserTab, css, open_tab }
import ./sight { Display }
import ./testing/devices { Unzoomed }
import ./testing/moves { Move, make }
import ./testing/nests { forge }
import ./testing/shown { drawing_in, is_over, round_in }
import ./testing/steps { click_each, click_if_there, take_each }

with test_tabs, Display = Unzoomed {}

const other_forge = "/?roof=forge&nest=6"

// Ends the round. This order is safe in Forge 5, so the feathers then show any hint.
fn finish(tab: BrowserTab) {
  click_if_there(tab, "Dismantle the nest")
  for stick in [3, 1, 2, 0] { make(tab, :choose(stick)) }
}

// The remark, the dial and Undo, which belong to one tab.
fn own_part(tab: BrowserTab) -> (List<Text>, List<Text>, Bool) {
  (tab.texts(css(".remark")), tab.texts(css(".total")), not is_over(tab) and tab.is_enabled("Undo"))
}

type Step = move(Move) | undo | reload | reopen | follow_link(agrees: Bool)
type Steps = List<(Bool, Step)> where it.size <= 12

// The same moves are made in another browser, by a lone tab that's loaded only to change nests.
test "two tabs and their reloads play just the round that one tab would" (steps: Steps) {
  set_time_limit(120s)
  lone = open_tab(forge, browser: "lone")
  var tabs = [open_tab(forge), open_tab("/")], link = other_forge
  for (is_second, step) in steps + [(false, Step.reload)] {
    at = if is_second { 1 } else { 0 }
    (tab, other) = (copy tabs[at], copy tabs[1 - at])
    (kept, others_part) = (tab.stored(:local, "round"), own_part(other))
    match step {
      :move(move) => for either in [tab, lone] { make(either, move) }
      :undo => if own_part(tab).2 {
        for either in [tab, lone] { either.click("Undo") }
      }
      :reload => tab.reload()
      :reopen => {
        tab.close()
        tabs[at] = open_tab("/")
      }
      :follow_link(agrees) => {
        has_work = not is_over(lone) and lone.count(css(".reading, .line, .step, .stick.taken")) > 0
        tab.visit(link)
        expect tab.is_visible("Leave this nest?") == has_work
        if has_work {
          tab.click(if agrees { "Leave" } else { "Stay" })
        }

        if agrees or not has_work {
          lone.visit(link)
          click_if_there(lone, "Leave")
          link = if link == forge { other_forge } else { forge }
        }
      }
    }

    shown = round_in(lone)
    expect round_in(tabs[0]) == shown and round_in(tabs[1]) == shown
    is_changed = other.stored(:local, "round") != kept
    expect own_part(other) == if is_changed { ([], ["0"], false) } else { others_part }
    if step is :reload | :reopen { expect not is_changed }
  }

  for either in [tabs[0], lone] { finish(either) }
  expect round_in(tabs[1]) == round_in(lone) and is_over(lone)
}

// A tab that's frozen isn't told of a save, and nor is one that moves a moment after it.
test "a tab that has missed a change catches up, and makes no move on what it was showing" {
  missed = each(Move.choose(2), :hint, :switch_scale, :draw(1, 0), :plan(1))
  move = each(Move.choose(0), :hint, :switch_scale, :draw(0, 1), :clear, :plan(0))
  (tab, elsewhere) = (open_tab(forge), open_tab(forge, browser: "elsewhere"))
  for either in [tab, elsewhere] { make(either, :draw(3, 2)) }
  make(elsewhere, missed)
  newest = elsewhere.stored(:local, "round")
  tab.store(:local, "round", newest, is_heard: false)
  make(tab, move)
  expect round_in(tab) == round_in(elsewhere) and tab.stored(:local, "round") == newest
  expect own_part(tab) == ([], ["0"], false)
}

test "a tab that has missed a change to the plan doesn't follow either plan" {
  (tab, elsewhere) = (open_tab(forge), open_tab(forge, browser: "elsewhere"))
  for either in [tab, elsewhere] {
    for move in [Move.choose(2), :draw(3, 2), :plan(3), :switch_scale] { make(either, move) }
  }

  make(elsewhere, :plan(2))
  tab.store(:local, "round", elsewhere.stored(:local, "round"), is_heard: false)
  tab.click("Follow the plan")
  expect tab.is_visible("4 sticks to go") and round_in(tab) == round_in(elsewhere)
  second = open_tab("/")
  tab.click("Follow the plan")
  expect second.is_visible("2 sticks to go") and round_in(second) == round_in(tab)
}

test "a nest that's begun in one tab shows in another, and is played on from either" {
  first = open_tab("/")
  second = open_tab("/?roof=castle&nest=5")
  second.click("Lift Alder")
  expect first.texts(css("[aria-current=true]")) == ["Castle"] and first.is_visible("4 lifts left")
  expect first.texts(css(".reading h3")) == ["Alder read 157"]

  first.click("Lift Fir")
  both = round_in(first)
  expect first.is_visible("3 lifts left") and round_in(second) == both
  expect first.texts(css(".reading h3")) == ["Alder read 157", "Fir read 108"]
  for tab in [first, second] {
    tab.reload()
    tab.click("Bakery")
    expect tab.is_visible("Leave this nest?")
    tab.click("Stay")
    expect round_in(first) == both and round_in(second) == both
  }
}

test "a spill in one tab is a spill in another" {
  (first, second) = (open_tab("/"), open_tab("/"))
  click_each(first, ["Lift Birch", "Dismantle the nest", "Take Cedar"])
  for tab in [first, second] {
    expect tab.is_visible("The nest spilled") and tab.count(css(".stick[aria-disabled=true]")) == 3
    tab.press_in("Take Alder", "enter")
    expect tab.count(css(".stick.taken")) == 0 and tab.count(css("nav .won")) == 0
  }
}

test "a hint in one tab gives up the feather in another" {
  (first, second) = (open_tab("/"), open_tab("/"))
  first.click("Hint")
  click_each(second, ["Lift Birch", "Alder on Birch", "Dismantle the nest"])
  take_each(second, ["Alder", "Birch", "Cedar"])
  for tab in [first, second] {
    expect tab.texts(css(".awards li")) == ["Nest moved", "Drawing adds up", "No hints (missed)"]
    expect tab.count(css("nav .won")) == 2
  }
}

test "a tab keeps its remark, dial and Undo until another tab changes the round" {
  (first, second) = (open_tab(forge), open_tab(forge))
  click_each(first, ["Lift Cedar", "Dogwood on Cedar"])
  remark = "The scale reads 25 oz. Cedar weighs 9, so 16 oz came up with it."
  expect own_part(first) == ([remark], ["25"], true) and own_part(second) == ([], ["0"], false)

  // Neither weighing a stick again nor a save that's spelled another way changes the round.
  second.click("Lift Cedar")
  first.store(:local, "round", (first.stored(:local, "round") else "") + " ")
  expect own_part(first) == ([remark], ["25"], true)

  make(second, :draw(1, 0))
  for tab in [first, second] {
    expect drawing_in(tab) == "Dogwood rests on Cedar. Birch rests on Alder"
  }

  expect own_part(first) == ([], ["0"], false)
  first.press("ctrl+z")
  second.click("Undo")
  for tab in [first, second] {
    expect drawing_in(tab) == "Dogwood rests on Cedar" and tab.is_disabled("Undo")
  }
}

test "opening, reloading and closing a tab save nothing" {
  tab = open_tab("/")
  tab.reload()
  open_tab("/").close()
  expect tab.stored(:local, "round") is none
}

test "two tabs that move in the same instant end up with the same round" {
  (first, second) = (open_tab(forge), open_tab(forge))
  elsewhere = open_tab(forge, browser: "elsewhere")
  elsewhere.click("Lift Alder")
  first.click("Lift Cedar")

  // This is the save of a tab that hadn't yet seen Cedar's lift.
  later = elsewhere.stored(:local, "round")
  second.store(:local, "round", later)
  for tab in [first, second] {
    expect tab.texts(css(".reading h3")) == ["Alder read 33"]
      and tab.stored(:local, "round") == later
  }
}

test "a tab asks before it leaves work that it hadn't heard of" {
  (tab, elsewhere) = (open_tab("/"), open_tab(forge, browser: "elsewhere"))
  elsewhere.click("Lift Cedar")
  tab.store(:local, "round", elsewhere.stored(:local, "round"), is_heard: false)
  click_each(tab, ["Inn", "Stay"])
  expect round_in(tab) == round_in(elsewhere)
}

// The first tab is left asking whether to leave the first nest for Forge 5.
fn tabs_with_a_question() -> (BrowserTab, BrowserTab) {
  (first, second) = (open_tab("/"), open_tab("/"))
  second.click("Lift Birch")
  first.visit(forge)
  (first, second)
}

test "agreeing to leave a nest covers what another tab has since done to it" {
  (first, second) = tabs_with_a_question()
  second.click("Alder on Birch")
  first.click("Leave")
  expect second.texts(css(".token")) == ["A 2", "B 6", "C 9", "D 16"]
}

test "agreeing to leave one nest doesn't give up another that a second tab has since begun" {
  (first, second) = tabs_with_a_question()
  click_each(second, ["Castle", "Leave", "Lift Alder"])
  first.click("Leave")
  expect first.is_visible("Leave this nest?") and second.is_visible("4 lifts left")
  answer = each("Stay", "Leave")
  first.click(answer)
  expect second.is_visible(if answer == "Stay" { "4 lifts left" } else { "2 lifts left" })
  expect round_in(first) == round_in(second)
}

test "a link doesn't begin its nest again if a second tab got there first" {
  (first, second) = tabs_with_a_question()
  second.visit(forge)
  click_each(second, ["Leave", each("Hint", "Lift Cedar")])
  kept = second.stored(:local, "round")
  first.click("Leave")
  expect not first.is_visible("Leave this nest?") and first.stored(:local, "round") == kept
}

test "where the browser can't save, each tab plays on by itself" {
  (first, second) = (open_tab(forge), open_tab(forge))
  first.set_storage_full(true)
  click_each(first, ["Lift Cedar", "Dogwood on Cedar"])
  click_each(second, ["Hint", "Castle", "Lift Alder"])
  expect first.texts(css(".total")) == ["25"] and first.is_enabled("Undo")
  finish(first)
  expect first.texts(css(".awards .won")) == ["Nest moved", "Drawing adds up", "No hints"]
  expect second.is_visible("4 lifts left")
}

test "once the browser can save again, a tab's next move saves all that it has done" {
  (first, second) = (open_tab(forge), open_tab(forge))
  first.set_storage_full(true)
  first.click("Lift Cedar")
  first.set_storage_full(false)

  // The player may have made room by clearing the site's data.
  if each(true, false) { first.store(:local, "round", none) }
  first.click("Dogwood on Cedar")
  second.click("Lift Alder")
  expect first.texts(css(".reading h3")) == ["Cedar read 25", "Alder read 33"]
  expect round_in(first) == round_in(second)
}
