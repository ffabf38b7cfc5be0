import test_tabs { BrowserTab, css, open_tab }
import ./testing/steps { click_each, take_each }

with test_tabs

// rules/reader.stet plays by these words, so change it along with them.
test "the help gives the whole rule for taking the sticks" {
  tab = open_tab("/")
  tab.click("How to play")
  expect tab.texts(css(".help ul li")) == [
    "Count the lifts that carried each stick, leaving out its own, and take the sticks from most to fewest.",
    "In a tie, a stick that you hooked goes before one that you didn't.",
    "If the readings together still add up in more than one way, take only a stick that's safe whichever way is right, even if it's out of turn. It's safe if no stick that's left could be resting on it.",
  ]
}

test "the help explains the plan, and how it shows a doubt" {
  tab = open_tab("/")
  tab.click("How to play")
  for word in ["Your plan", "Blocked", "Unsure", "Check your sums", "Safe", "Follow the plan"] {
    expect tab.has_text(css(".help .planning"), word)
  }

  expect tab.texts(css(".help .planning")).last()
    == "Once every card adds up, try two sticks in both orders. If whichever goes first names the other, either could be on top, so those two are still in doubt."
}

test "the help mentions the switch" {
  tab = open_tab("/")
  tab.click("How to play")
  expect tab.has_text(css(".help .slips"), "Ask before a spill")
}

fn dismantle(tab: BrowserTab, order: [Str]) {
  tab.click("Dismantle the nest")
  take_each(tab, order)
}

// Birch and Dogwood were each carried once.
test "in a tie, taking the hooked stick first clears the nest, and taking the other spills it" {
  tab = open_tab("/?roof=mill&nest=0")
  click_each(tab, ["Lift Alder", "Lift Dogwood"])
  expect tab.texts(css(".token")) == ["A 1", "B 4", "C 6", "D 10", "E 11"]
  expect tab.texts(css(".reading h3")) == ["Alder read 21", "Dogwood read 16"]
  if each(true, false) {
    dismantle(tab, ["Cedar", "Dogwood", "Birch", "Alder", "Elm"])
    expect tab.is_visible("You moved 5 sticks with 2 lifts.")
  } else {
    dismantle(tab, ["Cedar", "Birch"])
    expect tab.is_visible("Birch was still holding up Dogwood.")
  }
}

test "when a reading adds up in two ways, an order that's safe in both clears the nest" {
  tab = open_tab("/?roof=inn&nest=193")
  click_each(tab, ["Lift Birch", "Lift Dogwood", "Lift Cedar"])
  expect tab.texts(css(".reading h3")) == ["Birch read 51", "Dogwood read 30", "Cedar read 66"]
  dismantle(tab, ["Elm", "Alder", "Dogwood", "Gorse", "Fir", "Birch", "Cedar"])
  expect tab.is_visible("You moved 7 sticks with 3 lifts.")
}
