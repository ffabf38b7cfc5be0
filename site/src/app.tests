// The first nest has Alder (3 oz) on Birch (7 oz), and both of those on Cedar (12 oz).
import test_tabs { css, open_tab }
import ./testing/nests { forge }
import ./testing/shown { drawing_in, plan_in }
import ./testing/steps { click_each, plan_each }

with test_tabs

test "a lift shows the total, and is counted once" {
  tab = open_tab("/")
  expect tab.texts(css(".tag text")) == ["A", "3", "B", "7", "C", "12"]
  expect tab.name_of(css(".stick:has(.ribbon)")) == "Lift Birch"
  expect tab.is_visible("1 lift left")
  tab.click("Lift Birch")
  tab.click("Lift Birch")
  expect tab.texts(css(".total")) == ["10"] and tab.is_visible("0 lifts left")
  expect tab.is_visible("The scale reads 10 oz. Birch weighs 7, so 3 oz came up with it.")
  tab.click("Lift Cedar")
  expect tab.is_visible("You have no lifts left, so Cedar stays where it is.")
  expect tab.texts(css(".total")) == ["10"]
}

test "taking the sticks from the top clears the nest, and leads to the next roof" {
  tab = open_tab("/")
  click_each(tab, ["Lift Birch", "Dismantle the nest", "Take Alder"])
  expect tab.is_visible("2 sticks to go")
  expect tab.count(css(".moved")) == 1 and tab.count(css(".stork")) == 0
  tab.press_in("Take Birch", "enter")
  tab.press_in("Take Cedar", "space")
  expect tab.is_visible("You moved 3 sticks with 1 lift.")
  expect tab.count(css(".moved")) == 3 and tab.count(css(".stork")) == 1
  tab.click("On to the Forge")
  expect tab.count(css(".stick")) == 4 and tab.is_visible("2 lifts left")
}

// README.md shows these moves, so change the two together.
test "the nest in README.md plays as it's shown" {
  tab = open_tab(forge)
  expect tab.texts(css(".token")) == ["A 2", "B 6", "C 9", "D 16"]
  expect tab.is_visible("2 lifts left") and tab.name_of(css(".stick:has(.ribbon)")) == "Lift Cedar"
  click_each(tab, ["Lift Cedar", "Dogwood on Cedar"])
  expect tab.texts(css(".tally")) == ["Adds up"] and drawing_in(tab) == "Dogwood rests on Cedar"
  click_each(tab, ["Lift Alder", "Birch on Alder", "Cedar on Alder"])
  expect tab.texts(css(".reading h3")) == ["Cedar read 25", "Alder read 33"]
  expect tab.texts(css(".tally")) == ["Adds up", "Adds up"]
  plan_each(tab, ["Dogwood", "Cedar", "Birch", "Alder"])
  expect plan_in(tab) == ["Dogwood: Safe", "Cedar: Safe", "Birch: Safe", "Alder: Safe"]
  click_each(tab, ["Dismantle the nest", "Follow the plan"])
  expect tab.is_visible("You moved 4 sticks with 2 lifts.") and tab.count(css(".awards .won")) == 3
}

test "taking a burdened stick spills the nest" {
  tab = open_tab("/")
  click_each(tab, ["Dismantle the nest", "Take Birch"])
  expect tab.is_visible("Birch was still holding up Alder.")
  expect tab.count(css(".fallen")) == 2
  tab.click("Try another nest")
  expect tab.count(css(".stick.waiting")) == 3
}

test "the scale can be fetched back until a stick has been taken" {
  tab = open_tab("/")
  click_each(tab, ["Dismantle the nest", "Back to the scale", "Lift Alder"])
  expect tab.is_visible("The scale reads 3 oz. Alder weighs 3, so nothing rests on it.")
  click_each(tab, ["Dismantle the nest", "Take Alder"])
  expect not tab.is_visible("Back to the scale")
}

test "the hints lead through a nest, and give their reasons" {
  tab = open_tab("/")
  for (hint, step) in [
    ("Lift Birch, which has a ribbon.", "Lift Birch"),
    ("Only Alder can have come up with Birch. Draw that.", "Dismantle the nest"),
    (
      "Alder is safe to take. It came up with Birch. Anything on it would have too, and nothing else that's left did.",
      "Take Alder",
    ),
    ("Birch is safe to take. No stick that's left came up with it.", "Take Birch"),
    ("Cedar is safe to take. It's the last one.", "Take Cedar"),
  ] {
    tab.click("Hint")
    expect tab.texts(css(".remark")) == [hint]
    tab.click(step)
  }
}

test "a hint doesn't peek under the moss when the lifts were wasted" {
  tab = open_tab("/")
  click_each(tab, ["Lift Cedar", "Dismantle the nest", "Hint"])
  expect tab.has_text(css(".remark"), "You may have to trust to luck.")
}

test "the help opens and closes, and the shortcuts work" {
  tab = open_tab("/")
  tab.click("How to play")
  expect tab.is_visible("How to move a stork's nest")
  click_each(tab, ["Back to the roof", "Lift Birch", "Alder on Birch"])
  tab.press("ctrl+z")
  expect tab.texts(css(".tally")) == ["3 to find"]
  tab.press("?")
  expect tab.is_visible("How to move a stork's nest")
}

test "a shortcut works while nothing has the focus" {
  tab = open_tab("/")
  expect tab.count(css(":focus")) == 0
  tab.press("?")
  expect tab.is_visible("How to move a stork's nest")
}

test "the drawing can't be undone once the round is over" {
  tab = open_tab("/")
  click_each(tab, ["Lift Birch", "Alder on Birch", "Dismantle the nest", "Take Cedar"])

  tab.press("ctrl+z")
  expect tab.texts(css(".tally")) == ["Adds up"]
}

test "random use never breaks the page" {
  set_time_limit(120s)
  open_tab(each("/", "/?roof=castle&nest=5")).run_random_steps(80)
}

// Here Alder and Elm come up with Birch, along with Cedar, and only Elm comes up with Cedar.
test "a hint names every lift that its reason needs" {
  tab = open_tab("/?roof=mill&nest=5")
  click_each(tab, ["Lift Birch", "Lift Cedar", "Dismantle the nest", "Hint"])
  expect tab.has_text(
    css(".remark"),
    "Elm is safe to take. It came up with each of Birch and Cedar.",
  )
}

test "the needle swings by the share of the nest that's on the hook" {
  tab = open_tab("/")
  expect (tab.attribute(css(".needle"), "style") else "").contains("rotate(-120deg)")

  // Birch brings up 10 of the nest's 22 oz, which is 109 of the dial's 240 degrees.
  tab.click("Lift Birch")
  expect (tab.attribute(css(".needle"), "style") else "").contains("rotate(-10.9")
}
