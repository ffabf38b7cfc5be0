// The browser keeps the round. These tests make the same moves in two browsers, one of which has a
// lone tab that's never reloaded, and the other has to show just the round that that tab does.
import test_tabs { BrowserTab, css, open_tab }
import ./woods { name }

with test_tabs

// With so few sticks, moves often name the same one.
type FewSticks = Int where 0 <= it < 4
type Move = choose(FewSticks) | switch_scale | draw(FewSticks, FewSticks) | clear | hint

const forge = "/?roof=forge&nest=5"

// All that the page shows of the round, including whether each stick would be lifted or taken.
fn round_in(tab: BrowserTab) -> List<Text> {
  tab.texts(css("[aria-current=true], .token, .words h2, .guidance, .awards .won, .reading"))
    + tab.texts(css(".stick.taken, .stick.fallen, .stick[aria-label^=Lift]"))
    + [tab.attribute(css(".diagram"), "aria-description") else ""]
}

fn is_over(tab: BrowserTab) -> Bool { tab.is_visible("Under the moss") }

fn click_if_there(tab: BrowserTab, target: Str) {
  if tab.count(target) > 0 { tab.click(target) }
}

fn make(tab: BrowserTab, move: Move) {
  if is_over(tab) { return }
  match move {
    :choose(stick) => click_if_there(tab, css(".stick:not(.taken)[aria-label$={name(stick)}]"))
    :switch_scale => click_if_there(tab, css(".controls .row > button:not(.ghost)"))
    :draw(upper, lower) => for stick in [upper, lower] { tab.click("Draw {name(stick)}") }
    :clear => if tab.is_enabled("Clear") { tab.click("Clear") }
    :hint => tab.click("Hint")
  }
}

// Takes the sticks that are left in a safe order, so that the feathers show any hint.
fn finish(tab: BrowserTab) {
  click_if_there(tab, "Dismantle the nest")
  for stick in [3, 1, 2, 0] { make(tab, :choose(stick)) }
}

type Step = move(Move) | reload
type Steps = List<Step> where it.size <= 16

test "whatever was done before, a reload changes nothing in the round" (steps: Steps) {
  set_time_limit(120s)
  (tab, lone) = (open_tab(forge), open_tab(forge, browser: "lone"))
  for step in steps + [Step.reload] {
    match step {
      :move(move) => for either in [tab, lone] { make(either, move) }
      :reload => tab.reload()
    }

    expect round_in(tab) == round_in(lone)
  }

  for either in [tab, lone] { finish(either) }
  expect round_in(tab) == round_in(lone) and is_over(tab)
}

test "a nest that's begun in one tab shows in another, and is played on from either" {
  first = open_tab("/")
  second = open_tab("/?roof=castle&nest=5")
  second.click("Lift Alder")
  expect first.texts(css("[aria-current=true]")) == ["Castle"] and first.is_visible("4 lifts left")
  expect first.texts(css(".reading h3")) == ["Alder read 157"]

  first.click("Lift Fir")
  both = round_in(first)
  expect first.is_visible("3 lifts left") and round_in(second) == both
  expect first.texts(css(".reading h3")) == ["Alder read 157", "Fir read 108"]
  for tab in [first, second] {
    tab.reload()
    tab.click("Bakery")
    expect tab.is_visible("Leave this nest?")
    tab.click("Stay")
    expect round_in(first) == both and round_in(second) == both
  }
}

test "a spill in one tab is a spill in another" {
  (first, second) = (open_tab("/"), open_tab("/"))
  for step in ["Lift Birch", "Dismantle the nest", "Take Cedar"] { first.click(step) }
  for tab in [first, second] {
    expect tab.is_visible("The nest spilled") and tab.count(css(".stick[aria-disabled=true]")) == 3
    tab.press_in("Take Alder", "enter")
    expect tab.count(css(".stick.taken")) == 0 and tab.count(css("nav .won")) == 0
  }
}

test "a hint in one tab gives up the feather in another" {
  (first, second) = (open_tab("/"), open_tab("/"))
  first.click("Hint")
  for step in ["Lift Birch", "Alder on Birch", "Dismantle the nest"] { second.click(step) }
  for stick in ["Alder", "Birch", "Cedar"] { second.click("Take {stick}") }
  for tab in [first, second] {
    expect tab.texts(css(".awards li")) == ["Nest moved", "Drawing adds up", "No hints (missed)"]
    expect tab.count(css("nav .won")) == 2
  }
}
