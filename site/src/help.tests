import test_tabs { BrowserTab, css, open_tab }

with test_tabs

fn read_help(tab: BrowserTab) -> Text {
  tab.click("How to play")
  words = tab.texts(css(".help")).join("")
  tab.click("Back to the roof")
  words
}

// Mill 0 has Cedar on Dogwood on Birch on Alder and Elm.
test "the help says which of two sticks to take when they were carried equally often" {
  tab = open_tab("/?roof=mill&nest=0")
  words = read_help(tab)
  for step in ["Lift Alder", "Lift Dogwood", "Dismantle the nest", "Take Cedar", "Take Birch"] {
    tab.click(step)
  }

  expect tab.is_visible("Birch was still holding up Dogwood.")
  expect words.contains("In a tie, a stick that you hooked goes before one that you didn't.")
}
