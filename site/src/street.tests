import test_tabs { BrowserTab, css, open_tab }
import ./testing/nests { bakery, forge }
import ./testing/shown { question_in }
import ./testing/steps { click_each }

with test_tabs

fn clear_first_nest(tab: BrowserTab, first_steps: [Str]) {
  click_each(tab, first_steps)
  click_each(tab, ["Dismantle the nest", "Take Alder", "Take Birch", "Take Cedar"])
}

test "each feather has to be earned" {
  for (browser, steps, awards) in [
    ("careful", "Lift Birch,Alder on Birch", "Nest moved,Drawing adds up,No hints"),
    ("helped", "Hint,Lift Birch,Alder on Birch", "Nest moved,Drawing adds up"),
    ("muddled", "Lift Birch,Cedar on Birch", "Nest moved,No hints"),
    ("lucky", "Draw Alder,Draw Birch", "Nest moved,No hints"),
  ] {
    tab = open_tab("/", browser: browser)
    clear_first_nest(tab, steps.split(',').list())
    expect tab.texts(css(".awards .won")).join(",") == awards
    expect tab.count(css("[aria-label=Bakery] .won")) == tab.count(css(".awards .won"))
  }
}

test "a roof keeps its best result, whichever tab earned it" {
  (first, second) = (open_tab("/"), open_tab("/"))
  clear_first_nest(first, ["Lift Birch", "Alder on Birch"])
  first.click("Forge")
  first.visit(bakery)
  clear_first_nest(second, ["Hint"])
  second.reload()
  expect second.count(css(".awards .won")) == 1 and second.count(css("nav .won")) == 3
}

test "leaving a nest that has been begun needs a second thought" {
  tab = open_tab("/")
  click_each(tab, ["Castle", "Lift Juniper", "Inn", "Stay"])
  expect tab.count(css(".stick")) == 10 and tab.is_visible("4 lifts left")
  click_each(tab, ["Draw Juniper", "Inn", "Leave", "Draw Alder"])
  expect tab.count(css(".stick")) == 7 and tab.is_visible("3 lifts left")
  expect tab.count(css(".line")) == 0 and tab.texts(css("[aria-current=true]")) == ["Inn"]
}

test "the question says what would be lost, and Escape means Stay" {
  tab = open_tab(forge)
  click_each(tab, ["Lift Cedar", "Mill"])
  expect question_in(tab)
    == ["Leave this nest?", "Your readings, your drawing and your plan will be lost."]
  expect tab.is_focused("Stay")
  tab.press("escape")
  expect question_in(tab) == [] and tab.texts(css("[aria-current=true]")) == ["Forge"]
  expect tab.is_visible("Cedar read 25") and tab.is_visible("1 lift left")
}

test "a reload doesn't forget a hint" {
  tab = open_tab("/")
  tab.click("Hint")
  tab.reload()
  clear_first_nest(tab, [])
  expect tab.texts(css(".awards .won")) == ["Nest moved"]
}

test "feathers go to the roof that earned them, and a spill earns none" {
  tab = open_tab(forge)
  click_each(tab, ["Dismantle the nest", "Take Birch", "Take Dogwood", "Take Cedar"])
  expect tab.count(css("nav .won")) == 0
  tab.click("Take Alder")
  expect tab.count(css("[aria-label=Forge] .won")) == 2 and tab.count(css("nav .won")) == 2
  tab.visit("/?roof=mill&nest=5")
  click_each(tab, ["Dismantle the nest", "Take Elm", "Take Dogwood"])
  expect tab.is_visible("The nest spilled") and tab.count(css(".awards")) == 0
  expect tab.count(css("[aria-label=Forge] .won")) == 2 and tab.count(css("nav .won")) == 2
}

type Exit = own_roof | other_roof | link

fn leave(tab: BrowserTab, exit: Exit) {
  match exit {
    :own_roof => tab.click("Bakery")
    :other_roof => tab.click("Mill")
    :link => tab.visit("/?roof=mill&nest=5")
  }
}

test "however a nest is left, any work on it is kept until the player agrees to lose it" {
  work = each("Lift Birch", "Draw Alder,Draw Birch", "Dismantle the nest,Take Alder", "Plan Cedar")
  (tab, exit) = (open_tab("/"), each(Exit.all))
  click_each(tab, work.split(',').list())
  kept = tab.stored(:local, "round")
  leave(tab, exit)
  expect tab.is_visible("Leave this nest?") and tab.stored(:local, "round") == kept
  tab.click("Stay")
  tab.reload()
  expect not tab.is_visible("Leave this nest?") and tab.stored(:local, "round") == kept
  expect tab.texts(css(".token")) == ["A 3", "B 7", "C 12"]

  leave(tab, exit)
  tab.click("Leave")
  tab.reload()
  expect tab.texts(css("[aria-current=true]"))
    == [if exit == :own_roof { "Bakery" } else { "Mill" }]
  expect tab.count(css(".reading, .line, .step, .taken")) == 0 and tab.address() == "/"
}

test "a nest that's untouched or over is left with no question" {
  tab = open_tab("/")
  match each(0..4) {
    0 => tab.click("Hint")
    1 => tab.click("Dismantle the nest")
    2 => clear_first_nest(tab, ["Lift Birch"])
    else => click_each(tab, ["Lift Birch", "Dismantle the nest", "Take Cedar"])
  }

  kept = tab.stored(:local, "round")
  leave(tab, each(Exit.all))
  expect not tab.is_visible("Leave this nest?") and tab.stored(:local, "round") != kept
}
