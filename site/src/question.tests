// Nothing covers a question. test/messages.mjs tries more, and test/question.mjs where it opens.
import test_tabs { BrowserTab, css }
import ./testing/devices { open_phone }
import ./testing/nests { bakery, mark_bakery }
import ./testing/shown { question_in, spill_question }
import ./testing/steps { tap_each }

with test_tabs

const unsaved = "Your changes couldn't be saved on this device."

// Pointing fails if anything else is at that point.
fn expect_uncovered(tab: BrowserTab) {
  for part in [
    "h2",
    "h2 + p",
    ".confirm-buttons > :first-child",
    ".confirm-buttons > :last-child",
  ] {
    target = css(".confirm > {part}")
    box = tab.bounding_box(target)
    for (x, y) in [
      (4.0, 4.0),
      (box.width / 2.0, box.height / 2.0),
      (box.width - 4.0, box.height - 4.0),
    ] {
      tab.point_at(target, x, y)
    }
  }
}

fn ask_and_decline(tab: BrowserTab) {
  tab.tap("Take Birch")
  expect question_in(tab) == spill_question("Birch", "Alder")
  expect_uncovered(tab)
  tab.tap("Not yet")
  expect question_in(tab) == [] and tab.is_visible("3 sticks to go")
}

test "a message doesn't cover the question" {
  tab = open_phone(bakery)
  mark_bakery(tab)
  tap_each(tab, each("Draw Birch,Draw Alder", "Share this nest").split(',').list())
  expect tab.is_visible(css(".toast"))
  ask_and_decline(tab)
}

test "the notice that nothing can be saved doesn't cover the question, and outlasts it" {
  (width, height) = each((390, 800), (375, 667))
  tab = open_phone("/", width, height)
  tab.set_storage_full(true)
  mark_bakery(tab)
  expect tab.is_visible(unsaved)
  ask_and_decline(tab)
  expect tab.is_visible(unsaved)
}
