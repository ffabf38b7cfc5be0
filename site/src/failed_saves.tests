// One tab fails to save, and then another saves. The round, the switch and the feathers each come
// out of that differently, for the reasons at the top of caution.stet.
import test_tabs { BrowserTab, css, open_tab }
import ./sight { Display }
import ./testing/devices { Unzoomed }
import ./testing/nests { bakery, forge }
import ./testing/shown { question_in, round_in, spill_question }
import ./testing/steps { click_each, switch, take_each }

with test_tabs, Display = Unzoomed {}

fn feathers_in(tab: BrowserTab) -> List<Int> {
  ["Bakery", "Forge", "Mill"].map(roof => tab.count(css("[aria-label={roof}] .won")))
}

fn clear_nest(tab: BrowserTab, order: [Str]) {
  tab.click("Dismantle the nest")
  take_each(tab, order)
}

test "a tab that couldn't save and one that has since saved both keep their work" {
  (first, second) = (open_tab(forge), open_tab(forge))
  first.set_storage_full(true)
  first.click("Lift Cedar")
  first.set_storage_full(false)
  click_each(second, ["Castle", "Lift Alder"])
  click_each(first, ["Dogwood on Cedar", "Lift Alder"])
  expect first.texts(css(".reading h3")) == ["Cedar read 25", "Alder read 33"]
  expect first.is_visible("Your changes couldn't be saved on this device.")
  expect second.is_visible("4 lifts left")
  first.reload()
  expect round_in(first) == round_in(second) and second.is_visible("4 lifts left")
}

test "a tab that couldn't save the switch shows another's turn of it, and asks" {
  (first, second) = (open_tab(forge), open_tab(forge))
  click_each(first, ["Lift Cedar", "Dogwood on Cedar", "Dismantle the nest"])
  first.set_storage_full(true)
  for _ in 0..2 { first.click(switch) }
  first.set_storage_full(false)
  second.click(switch)
  expect first.is_checked(switch)
  first.click("Take Cedar")
  expect question_in(first) == spill_question("Cedar", "Dogwood")
  first.click("Not yet")
  for tab in [first, second] { expect tab.is_visible("4 sticks to go") }
}

test "a tab saves its unsaved feathers with the next, unless another tab has saved some first" {
  (first, second, is_overtaken) = (open_tab(bakery), open_tab(bakery), each(false, true))
  first.set_storage_full(true)
  clear_nest(first, ["Alder", "Birch", "Cedar"])
  first.set_storage_full(false)

  // This saves the round, so that the second tab can choose the nests without a reload here.
  first.click("Try another nest")
  if is_overtaken {
    second.visit("/?roof=mill&nest=0")
    clear_nest(second, ["Cedar", "Dogwood", "Birch", "Alder", "Elm"])
  }

  second.visit(forge)
  clear_nest(first, ["Dogwood", "Birch", "Cedar", "Alder"])
  expect feathers_in(first) == [2, 2, 0]
  expect first.is_visible("Your changes couldn't be saved on this device.") == is_overtaken
  first.reload()
  expect feathers_in(first) == if is_overtaken { [0, 0, 2] } else { [2, 2, 0] }
}
