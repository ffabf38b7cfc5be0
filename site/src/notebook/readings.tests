// The first nest has Alder (3 oz) on Birch (7 oz) on Cedar (12 oz).
import test_tabs { css, open_tab }

with test_tabs

test "a card tallies the chosen sticks against its reading" {
  tab = open_tab("/")
  tab.click("Lift Birch")
  expect tab.texts(css(".reading header > *"))
    == ["Birch read 10", "its own 7 + 3 on top", "3 to find"]
  tab.click("Cedar on Birch")
  expect tab.texts(css(".tally")) == ["9 too much"]
  tab.click("Cedar on Birch")
  tab.click("Alder on Birch")
  expect tab.texts(css(".tally")) == ["Adds up"]
  expect tab.name_of(css(".choice[aria-pressed=true]")) == "Alder on Birch"
}

test "a sum replaces what was chosen, and Undo and Clear take steps back" {
  tab = open_tab("/")
  for step in ["Lift Birch", "Cedar on Birch", "1 way to make 3", "A 3"] { tab.click(step) }
  expect tab.texts(css(".tally")) == ["Adds up"]
  for (step, tally) in [
    ("Clear", "3 to find"), ("Undo", "Adds up"), ("Undo", "9 too much"), ("Undo", "3 to find"),
  ] {
    tab.click(step)
    expect tab.texts(css(".tally")) == [tally]
  }

  expect tab.is_disabled("Undo") and tab.is_visible("0 lifts left")
}

test "Undo doesn't reach back into the last nest" {
  tab = open_tab("/")
  for step in ["Lift Birch", "Alder on Birch", "Dismantle the nest", "Take Cedar"] {
    tab.click(step)
  }

  expect tab.is_disabled("Alder on Birch")
  tab.click("Try another nest")
  expect tab.is_disabled("Undo") and tab.count(css(".reading")) == 0
}
