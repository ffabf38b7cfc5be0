// The first nest has Alder (3 oz) on Birch (7 oz) on Cedar (12 oz), and a ribbon on Birch.
import test_tabs { BrowserTab, css, open_tab }
import ./rules/round { Seed }
import ./rules/sticks { Bundle, first_sticks }
import ./testing/moves { Move, make }
import ./testing/nests { bakery, forge }
import ./testing/shown { drawing_in }
import ./testing/steps { click_each, click_if_there }

with test_tabs

const alder_is_safe = "Alder is safe to take. It came up with Birch. Anything on it would have too, and nothing else that's left did."

fn heading(tab: BrowserTab) -> Text { tab.texts(css(".words h2")).join("") }

fn remark(tab: BrowserTab) -> Text { tab.texts(css(".remark")).join("") }

fn is_scale_out(tab: BrowserTab) -> Bool { tab.count(css(".rig:not(.away)")) == 1 }

test "a hint to lift a ribbon brings the scale back" {
  tab = open_tab("/")
  click_each(tab, ["Dismantle the nest", "Hint"])
  expect remark(tab) == "The scale is back. Lift Birch, which has a ribbon."
  expect heading(tab) == "1 lift left" and is_scale_out(tab)
  tab.click("Lift Birch")
  expect tab.texts(css(".total")) == ["10"] and heading(tab) == "0 lifts left"
  expect tab.count(css(".stick.waiting, .stick.hooked")) == 3
}

// With the scale out, the hint would be to draw Cedar's load, so this also shows that it's chosen
// before the scale returns.
test "a hint to lift a stick in doubt brings the scale back" {
  tab = open_tab(forge)
  tab.click("Lift Cedar")
  expect tab.texts(css(".total")) == ["25"]
  click_each(tab, ["Dismantle the nest", "Hint"])
  expect remark(tab)
    == "The scale is back. Lift Alder. It isn't clear yet whether it's above or below Birch."
  expect heading(tab) == "1 lift left" and is_scale_out(tab)
  tab.click("Lift Alder")
  expect tab.texts(css(".total")) == ["33"] and tab.count(css(".fallen")) == 0
}

test "a hint to lift says nothing of a scale that's already out" {
  tab = open_tab("/")
  tab.click("Hint")
  expect remark(tab) == "Lift Birch, which has a ribbon."
}

test "a hint to take a stick says to put the scale away first, while it's out" {
  tab = open_tab("/")
  click_each(tab, ["Lift Birch", "Alder on Birch", "Hint"])
  expect remark(tab) == "{alder_is_safe} Press \"Dismantle the nest\" first."
  expect heading(tab) == "0 lifts left" and is_scale_out(tab)
  click_each(tab, ["Dismantle the nest", "Hint"])
  expect remark(tab) == alder_is_safe and heading(tab) == "3 sticks to go"
  tab.click("Take Alder")
  expect remark(tab) == "Alder came away cleanly."
  click_each(tab, ["Take Birch", "Take Cedar"])
  expect tab.texts(css(".awards .won")) == ["Nest moved", "Drawing adds up"]
}

test "a hint says to rub out a wrong mark, and then calls the stick safe" {
  tab = open_tab(bakery)
  click_each(tab, ["Lift Alder", "Birch on Alder", "Hint"])
  expect tab.texts(css(".tally")) == ["7 too much"]
  expect remark(tab) == "Nothing came up with Alder, so rub out what you've drawn on it."
  click_each(tab, ["Birch on Alder", "Hint"])
  expect remark(tab)
    == "Alder is safe to take. No stick that's left came up with it. Press \"Dismantle the nest\" first."
}

test "a hint leaves the scale away once a stick has been taken" {
  tab = open_tab("/")
  click_each(tab, ["Dismantle the nest", "Take Alder", "Hint"])
  expect remark(tab) == "No stick looks sure to be safe. You may have to trust to luck."
  expect heading(tab) == "2 sticks to go" and not is_scale_out(tab)
}

test "a lesson says to start with the ribbons only until they've all been lifted" {
  roof = each(Roof.all)
  tab = open_tab("/?roof={roof.name}&nest=5")
  for ribbon in Round(roof, 5).ribbons {
    expect tab.has_text(css(".guidance"), "Start with the ribbon")
      == (roof is :forge | :brewery | :castle)
    tab.click("Lift {name(ribbon)}")
  }

  if each(false, true) { tab.reload() }
  for words in ["Start with", "red ribbon"] { expect not tab.has_text(css(".guidance"), words) }
}

test "lifting a stick that has no ribbon doesn't end the advice to start with one" {
  tab = open_tab(forge)
  tab.click("Lift Alder")
  expect tab.has_text(css(".guidance"), "Start with the ribbon.")
}

type Sequel = nothing | reload | obey_a_hint

// With two moves to a sequel, a hint is obeyed about as often as a stick is chosen at random.
type Steps = List<(Move, Move, Sequel)> where it.size <= 10

test "whatever was done before, a hint harms nothing, and can be taken at its word" (
  roof: Roof,
  seed: Seed,
  steps: Steps,
) {
  set_time_limit(120s)
  tab = open_tab("/?roof={roof.name}&nest={seed}")
  for (first, second, sequel) in steps {
    for move in [first, second] {
      click_if_there(tab, "Try another nest")
      if move == :hint { ask(tab) } else { make(tab, move) }
    }

    if sequel == :reload { tab.reload() }
    if sequel == :obey_a_hint { ask_and_obey(tab, roof) }
  }

  // Ending with a run of hints reaches the late ones, which few random moves would.
  for _ in 0..12 { ask_and_obey(tab, roof) }
}

// The readings, the sticks that have left the nest, and the drawing.
fn work_so_far(tab: BrowserTab) -> (List<Text>, List<Text>, Text?) {
  (tab.texts(css(".reading h3")), tab.texts(css(".stick.taken, .stick.fallen")), drawing_in(tab))
}

fn ask(tab: BrowserTab) {
  (work, dial, was_out) = (work_so_far(tab), tab.texts(css(".total")), is_scale_out(tab))
  tab.click("Hint")
  (hint, is_out) = (remark(tab), is_scale_out(tab))
  expect work_so_far(tab) == work and tab.texts(css(".total")) == dial
  if was_out { expect is_out }
  if tab.count(css(".stick.taken")) > 0 { expect not is_out }
  expect hint.starts_with("The scale is back. Lift ") == (is_out and not was_out)
  if hint.contains("Dismantle") { expect is_out and hint.contains("is safe to take") }
}

// Does what the hint's words say, and no more.
fn ask_and_obey(tab: BrowserTab, roof: Roof) {
  click_if_there(tab, "Try another nest")
  ask(tab)
  hint = remark(tab)
  (readings, taken) = (tab.count(css(".reading")), tab.count(css(".stick.taken")))
  for stick in first_sticks(roof.sticks) {
    if hint.contains("Lift {name(stick)}") {
      make(tab, :choose(stick))
      expect tab.count(css(".stick.fallen")) == 0 and tab.count(css(".stick.taken")) == taken
      expect tab.count(css(".reading")) == readings + 1
      expect tab.name_of(css(".stick.hooked")) == "Lift {name(stick)}"
    } else if hint.contains("{name(stick)} is safe to take") {
      if hint.contains("Press \"Dismantle the nest\"") { tab.click("Dismantle the nest") }
      make(tab, :choose(stick))
      expect tab.count(css(".stick.fallen")) == 0 and tab.count(css(".stick.taken")) == taken + 1
    } else if hint.cut_text(" can have come up with {name(stick)}") is (load, some(_)) {
      for upper in first_sticks(roof.sticks).filter(it => load.contains(name(it))) {
        mark = "{name(upper)} on {name(stick)}"
        if tab.attribute(mark, "aria-pressed") != "true" { tab.click(mark) }
      }
    }
  }
}

test "each kind of advice is put in the right words" {
  (alder, birch, cedar) = (Bundle.only(0), Bundle.only(1), Bundle.only(2))
  expect hint(:draw(1, birch)) == "Nothing came up with Birch, so rub out what you've drawn on it."
  expect hint(:draw(1, alder.joined(birch).joined(cedar)))
    == "Only Alder and Cedar can have come up with Birch. Draw that."
  expect hint(:pull(0, [])) == "Alder is safe to take. It's the last one."
  expect hint(:pull(0, [2, 0])) == "Alder is safe to take. No stick that's left came up with it."
  expect hint(:pull(0, [1])) == alder_is_safe
  expect hint(:pull(0, [1, 2]))
    == "Alder is safe to take. It came up with each of Birch and Cedar. Anything on it would have too, and nothing else that's left did."
}
