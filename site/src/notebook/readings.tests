// The first nest has Alder (3 oz) on Birch (7 oz) on Cedar (12 oz).
import test_tabs { css, open_tab }
import ../testing/steps { click_each }

with test_tabs

test "a card tallies the chosen sticks against its reading" {
  tab = open_tab("/")
  tab.click("Lift Birch")
  expect tab.texts(css(".reading header > *")) == ["Birch read 10", "7 + 3 on top", "3 to find"]
  tab.click("Cedar on Birch")
  expect tab.texts(css(".tally")) == ["9 too much"]
  tab.click("Cedar on Birch")
  tab.click("Alder on Birch")
  expect tab.texts(css(".tally")) == ["Adds up"]
  expect tab.name_of(css(".choice[aria-pressed=true]")) == "Alder on Birch"
}

test "a sum replaces what was chosen, and Undo and Clear take steps back" {
  tab = open_tab("/")
  click_each(tab, ["Lift Birch", "Cedar on Birch", "1 way to make 3", "A 3"])
  expect tab.texts(css(".tally")) == ["Adds up"]
  for (step, tally) in [
    ("Clear", "3 to find"), ("Undo", "Adds up"), ("Undo", "9 too much"), ("Undo", "3 to find"),
  ] {
    tab.click(step)
    expect tab.texts(css(".tally")) == [tally]
  }

  expect tab.is_disabled("Undo") and tab.is_visible("0 lifts left")
}

test "Undo doesn't reach back into the last nest" {
  tab = open_tab("/")
  click_each(tab, ["Lift Birch", "Alder on Birch", "Dismantle the nest", "Take Cedar"])

  expect tab.is_disabled("Alder on Birch")
  tab.click("Try another nest")
  expect tab.is_disabled("Undo") and tab.count(css(".reading")) == 0
}

// In this nest, Hazel, Ivy and Juniper are on Alder, and Dogwood and Ivy are on Birch, on Fir.
test "the cards of a large nest list every sum, and follow each other" {
  tab = open_tab("/?roof=castle&nest=5")
  click_each(tab, ["Lift Alder", "Lift Fir", "Lift Birch", "3 ways to make 71"])
  expect tab.texts(css(".reading h3")) == ["Alder read 157", "Fir read 108", "Birch read 78"]
  expect tab.texts(css(".sum")) == ["A 3 + D 16 + E 22 + F 30", "C 9 + F 30 + G 32", "D 16 + I 55"]
  click_each(tab, ["Birch on Fir", "C 9 + F 30 + G 32"])
  expect tab.is_visible("That sum doesn't fit with the other lines that you've drawn.")
  expect tab.texts(css(".tally")) == ["154 to find", "71 to find", "71 to find"]
  tab.click("D 16 + I 55")
  expect tab.texts(css(".tally")) == ["154 to find", "Adds up", "Adds up"]
  expect tab.attribute("Ivy on Fir", "aria-pressed") == "true"
  click_each(tab, ["Dismantle the nest", "Take Ivy"])
  expect tab.texts(css(".choice.gone b")) == ["I", "I", "I"]
  expect tab.texts(css(".token.gone")) == ["I 55"]
}

test "the largest nest fits a phone" {
  tab = open_tab("/?roof=castle&nest=5")
  tab.resize(360, 740)
  click_each(tab, ["Lift Gorse", "1 way to make 229"])
  expect not tab.overflows_horizontally(css("html, .notebook, .reading"))
}
