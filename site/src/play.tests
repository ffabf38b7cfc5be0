import test_tabs { css, open_blank_tab, open_tab }
import ./testing/nests { forge }
import ./testing/shown { drawing_in, question_in }
import ./testing/steps { click_each, take_each }

with test_tabs

test "a reload keeps the round, and gives back neither a lift nor a spill" {
  tab = open_tab("/")
  click_each(tab, ["Lift Birch", "Alder on Birch"])
  tab.reload()
  expect tab.is_visible("0 lifts left") and tab.texts(css(".tally")) == ["Adds up"]
  click_each(tab, ["Dismantle the nest", "Take Alder"])
  tab.reload()
  tab.click("Take Cedar")
  tab.reload()
  expect tab.is_visible("Cedar was still holding up Birch.")
}

test "a shared link gives a friend the same nest, with none of the moves" {
  tab = open_tab("/?roof=mill&nest=5")
  click_each(tab, ["Lift Birch", "Share this nest"])
  expect (tab.copied() else "").ends_with("/?roof=mill&nest=5")
  friend = open_tab("/?roof=mill&nest=5", browser: "friend")
  expect friend.texts(css(".token")) == ["A 3", "B 5", "C 9", "D 10", "E 17"]
  expect friend.is_visible("2 lifts left") and friend.address() == "/"
  tab.visit("/?roof=mill&nest=5")
  expect tab.is_visible("1 lift left")
}

test "a broken link or save gives the first nest" {
  tab = open_blank_tab()
  tab.store(:local, "round", `{"roof":"mill","seed":-4}`)
  tab.visit(each("/?roof=moon&nest=5", "/?roof=mill&nest=-1", "/?roof=mill"))
  expect tab.texts(css(".token")) == ["A 3", "B 7", "C 12"]
}

// The totals were worked out by hand, from the nests that are written out in rules/builder.tests.
test "a link opens the nest that it always has, on the larger roofs too" {
  (roof, tokens, ribbons, readings) = each(
    ("school", "A 2,B 6,C 10,D 17,E 25,F 33", "Birch,Dogwood", "49,27"),
    ("inn", "A 2,B 5,C 7,D 13,E 15,F 23,G 30", "Cedar,Dogwood", "27,41"),
    ("brewery", "A 3,B 5,C 7,D 14,E 22,F 25,G 31,H 39", "Alder,Fir", "54,59"),
    ("abbey", "A 1,B 2,C 6,D 10,E 16,F 20,G 21,H 33,I 35", "Alder,Cedar,Hazel", "42,85,93"),
  )
  tab = open_tab("/?roof={roof}&nest=5")
  expect tab.texts(css(".token")).join(",") == tokens
  var totals = List<Text>()
  for stick in ribbons.split(',') {
    expect (tab.attribute("Lift {stick}", "aria-description") else "").ends_with("with a ribbon")
    tab.click("Lift {stick}")
    totals.extend(tab.texts(css(".total")))
  }

  expect totals.join(",") == readings and tab.count(css(".ribbon")) == totals.size
}

test "a save from an earlier visit opens where it left off" {
  tab = open_blank_tab()
  tab.store(
    :local,
    "round",
    `{"roof":"inn","seed":5,"lifted":[2,3],"pulled":[1],"drawn":[{"upper":1,"lower":2},{"upper":4,"lower":2},{"upper":1,"lower":3},{"upper":5,"lower":3}],"had_hint":true}`,
  )
  tab.visit("/")
  expect tab.texts(css(".reading h3")) == ["Cedar read 27", "Dogwood read 41"]
  expect tab.texts(css(".tally")) == ["Adds up", "Adds up"] and tab.is_visible("6 sticks to go")
  take_each(tab, ["Elm", "Fir", "Cedar", "Dogwood", "Alder", "Gorse"])
  expect tab.texts(css(".awards .won")) == ["Nest moved", "Drawing adds up"]
}

test "a link to another nest doesn't throw away the one that's being played" {
  tab = open_tab("/?roof=castle&nest=5")
  click_each(tab, ["Lift Alder", "Hazel on Alder"])
  tab.close()
  open_tab("/?roof=mill&nest=5").close()
  expect open_tab("/").texts(css(".tally")) == ["112 to find"]
}

test "a reload leaves the scale away" {
  tab = open_tab(forge)
  click_each(tab, ["Lift Cedar", "Dismantle the nest"])
  tab.reload()
  expect tab.is_visible("4 sticks to go") and open_tab("/").is_visible("4 sticks to go")
  tab.click("Take Dogwood")
  expect tab.is_visible("3 sticks to go")
}

test "a reload leaves the scale out once it's back, whether by the button or by a hint" {
  tab = open_tab(forge)
  click_each(tab, ["Lift Cedar", "Dismantle the nest"])
  tab.reload()
  tab.click(each("Back to the scale", "Hint"))
  tab.reload()
  expect tab.is_visible("1 lift left")
  tab.click("Lift Dogwood")
  expect tab.texts(css(".total")) == ["16"]
}

test "a new nest begins with the scale out" {
  tab = open_tab("/")
  click_each(tab, ["Dismantle the nest", "Forge"])
  expect tab.is_visible("2 lifts left")
}

test "a save that says nothing of the scale opens with it out" {
  tab = open_blank_tab()
  tab.store(
    :local,
    "round",
    `{"roof":"forge","seed":5,"lifted":[2],"pulled":[],"drawn":[{"upper":3,"lower":2}],"had_hint":false}`,
  )
  tab.visit("/")
  expect tab.texts(css(".token")) == ["A 2", "B 6", "C 9", "D 16"]
  expect tab.is_visible("1 lift left") and tab.count(css(".rig:not(.away)")) == 1
  expect tab.texts(css(".reading h3")) == ["Cedar read 25"]
  expect drawing_in(tab) == "Dogwood rests on Cedar"
}

test "an edited save gives no extra lift, and is left as it is until the next move" {
  (first, second) = (open_tab("/"), open_tab("/"))
  edited = `{"roof":"forge","seed":5,"lifted":[2,2,0,1]}`
  first.store(:local, "round", edited)
  second.reload()
  for tab in [first, second] {
    expect tab.texts(css(".reading h3")) == ["Cedar read 25", "Alder read 33"]
  }

  expect first.stored(:local, "round") == edited
  first.click("Dismantle the nest")
  expect second.is_visible("4 sticks to go")
}

test "the last nest that a link can name opens, and a link to no nest leaves it alone" {
  tab = open_tab("/?roof=castle&nest=999999")
  expect tab.texts(css(".token")).join(",") == "A 3,B 7,C 9,D 14,E 23,F 26,G 37,H 47,I 59,J 65"
  click_each(tab, ["Lift Ivy", "Lift Alder"])
  for nest in ["1000000", "five"] {
    tab.visit("/?roof=castle&nest={nest}")
    expect question_in(tab) == [] and tab.is_visible("3 lifts left")
    expect tab.texts(css(".reading h3")) == ["Ivy read 106", "Alder read 237"]
  }
}
