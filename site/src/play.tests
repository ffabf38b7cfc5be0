import test_tabs { css, open_blank_tab, open_tab }

with test_tabs

test "a reload keeps the round, and gives back neither a lift nor a spill" {
  tab = open_tab("/")
  for step in ["Lift Birch", "Alder on Birch"] { tab.click(step) }
  tab.reload()
  expect tab.is_visible("0 lifts left") and tab.texts(css(".tally")) == ["Adds up"]
  for step in ["Dismantle the nest", "Take Alder"] { tab.click(step) }
  tab.reload()
  tab.click("Take Cedar")
  tab.reload()
  expect tab.is_visible("Cedar was still holding up Birch.")
}

test "a shared link gives a friend the same nest, with none of the moves" {
  tab = open_tab("/?roof=mill&nest=5")
  for step in ["Lift Birch", "Share this nest"] { tab.click(step) }
  expect (tab.copied() else "").ends_with("/?roof=mill&nest=5")
  friend = open_tab("/?roof=mill&nest=5", browser: "friend")
  expect friend.texts(css(".token")) == ["A 3", "B 5", "C 9", "D 10", "E 17"]
  expect friend.is_visible("2 lifts left") and friend.address() == "/"
  tab.visit("/?roof=mill&nest=5")
  expect tab.is_visible("1 lift left")
}

test "a broken link or save gives the first nest" {
  tab = open_blank_tab()
  tab.store(:local, "round", `{"roof":"mill","seed":-4}`)
  tab.visit(each("/?roof=moon&nest=5", "/?roof=mill&nest=-1", "/?roof=mill"))
  expect tab.texts(css(".token")) == ["A 3", "B 7", "C 12"]
}
