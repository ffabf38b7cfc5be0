// Where a question opens, and how it's answered. test/question.mjs tries zoomed windows, and
// test/messages.mjs more kinds of message.
import test_tabs { BrowserTab, css, open_tab, wait }
import ./testing/devices { open_phone, scroll_to_top }
import ./testing/nests { bakery, mark_bakery }
import ./testing/shown { question_in, spill_question }
import ./testing/steps { click_each, switch, tap_each }

with test_tabs

const unsaved = "Your changes couldn't be saved on this device."

test "the key that chooses a stick doesn't answer the question, and the keys alone can" {
  tab = open_tab(bakery)
  mark_bakery(tab)
  tab.press_in("Take Birch", each("enter", "space"))
  expect question_in(tab) == spill_question("Birch", "Alder") and tab.is_focused("Not yet")

  // Measuring moves this test to Chromium, where a key also presses the button that gets the focus.
  expect tab.bounding_box("Not yet").y > 0.0
  tab.press("enter")
  expect question_in(tab) == [] and tab.is_focused("Take Birch")
  for key in ["enter", "tab", "enter"] { tab.press(key) }
  expect tab.is_visible("Birch was still holding up Alder.")
}

test "a stray Enter still means Not yet after a press that didn't answer" {
  tab = open_tab(bakery)
  mark_bakery(tab)
  tab.click("Take Birch")
  tab.point_at(each("Take it", css("dialog h2")), 10.0, 10.0)
  tab.pointer_down()
  tab.point_at(css("dialog h2"), 10.0, 10.0)
  tab.pointer_up()
  expect tab.bounding_box("Not yet").y > 0.0 and tab.is_focused("Not yet")
  tab.press("enter")
  expect question_in(tab) == [] and tab.is_visible("3 sticks to go")
}

test "a finger answers the question" {
  tab = open_tab(bakery)
  mark_bakery(tab)
  tap_each(tab, ["Take Birch", "Not yet", "Take Cedar", "Take it"])
  expect tab.is_visible("Cedar was still holding up Alder and Birch.")
}

test "a double tap on a stick leaves the question waiting" {
  (width, height) = each((390, 620), (390, 800), (320, 520), (844, 390), (1280, 800))
  tab = open_tab("/?roof=castle&nest=5")
  tab.resize(width, height)
  click_each(tab, ["Dismantle the nest", switch])
  scroll_to_top(tab)
  tab.hover(css("[aria-label='Take Gorse'] .tag > text", text: "32"))
  for _ in 0..2 {
    tab.pointer_down()
    tab.pointer_up()
  }

  expect question_in(tab).first() == "Take Gorse?"

  // Only the spot that was pressed is sure to be clear, but in these windows every stick is.
  button = tab.bounding_box("Take it")
  expect not tab.bounding_boxes(css(".stick")).any(it => it.overlaps(button))
}

test "in a small window, a slow second press leaves the question waiting" {
  set_time_limit(120s)
  (width, height, scroll, stick) = each((320, 454, 0.0, "Gorse"), (667, 375, 150.0, "Fir"))
  tab = open_phone("/?roof=castle&nest=5", width, height)
  tab.set_frame_rate(4)
  click_each(tab, ["Dismantle the nest", switch])
  scroll_to_top(tab)
  tab.scroll_by(css("h1"), 0.0, scroll)
  tab.hover(css("[aria-label='Take {stick}'] .tag > text:last-of-type"))
  pause = each(600ms, 3s)
  for _ in 0..2 {
    tab.pointer_down()
    tab.pointer_up()
    wait(pause)
  }

  expect tab.is_visible("10 sticks to go") and question_in(tab).first() == "Take {stick}?"
  tab.tap("Take it")
  expect tab.is_visible("The nest spilled")
}

test "the question's title stands clear of its words" {
  tab = open_tab("/")
  click_each(tab, ["Lift Birch", "Inn"])
  title = tab.bounding_box(css("dialog h2"))
  expect title.y + title.height <= tab.bounding_box(css("dialog p")).y
}

// Pointing fails if anything else is at that point.
fn expect_uncovered(tab: BrowserTab) {
  for part in [
    "h2",
    "h2 + p",
    ".confirm-buttons > :first-child",
    ".confirm-buttons > :last-child",
  ] {
    target = css(".confirm > {part}")
    box = tab.bounding_box(target)
    for (x, y) in [
      (4.0, 4.0),
      (box.width / 2.0, box.height / 2.0),
      (box.width - 4.0, box.height - 4.0),
    ] {
      tab.point_at(target, x, y)
    }
  }
}

fn ask_and_decline(tab: BrowserTab) {
  tab.tap("Take Birch")
  expect question_in(tab) == spill_question("Birch", "Alder")
  expect_uncovered(tab)
  tab.tap("Not yet")
  expect question_in(tab) == [] and tab.is_visible("3 sticks to go")
}

test "a message doesn't cover the question" {
  tab = open_phone(bakery)
  mark_bakery(tab)
  tap_each(tab, each("Draw Birch,Draw Alder", "Share this nest").split(',').list())
  expect tab.is_visible(css(".toast"))
  ask_and_decline(tab)
}

test "the notice that nothing can be saved doesn't cover the question, and outlasts it" {
  (width, height) = each((390, 800), (375, 667))
  tab = open_phone("/", width, height)
  tab.set_storage_full(true)
  mark_bakery(tab)
  expect tab.is_visible(unsaved)
  ask_and_decline(tab)
  expect tab.is_visible(unsaved)
}

test "a question first opens in the middle at the width where the notebook goes beside the nest" {
  is_wide = each(false, true)
  tab = open_tab(bakery)
  tab.resize(if is_wide { 865 } else { 864 }, 800)
  click_each(tab, ["Lift Birch", "Mill"])
  expect (tab.bounding_box(css(".notebook")).x > tab.bounding_box(css(".rooftop")).x) == is_wide
  expect tab.count(css(".question.middle")) == if is_wide { 1 } else { 0 }
}
