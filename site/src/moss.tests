// The page shows no more of a pile than its readings do. These tests make the same moves on twins,
// which are two nests with the same weights and ribbons and different piles. As long as no reading
// or spill tells them apart, nothing else on the page may either.
import test_tabs { BrowserTab, css, open_tab }
import ./rules/builder { build }
import ./rules/nest { Nest }
import ./rules/roofs { Roof }
import ./rules/sticks { Stick }
import ./sight { Display }
import ./testing/devices { Unzoomed }
import ./testing/shown { is_over }
import ./testing/steps { switch }
import ./woods { name }

with test_tabs, Display = Unzoomed {}

// Found by a search. At the Inn and the Brewery, one stick reads the same with different loads.
table twin_seeds(roof: Roof) -> (Int, Int) {
  :bakery  => (0, 400)
  :forge   => (2, 2939)
  :mill    => (134, 2153)
  :school  => (887, 4576)
  :inn     => (94_670, 879_929)
  :brewery => (173_258, 679_380)
  :abbey   => (689_066, 730_545)
  :castle  => (61_755, 638_690)
}

data Twins { tabs: List<BrowserTab>, one: Nest, other: Nest }

fn Twins.open(roof: Roof) -> Twins {
  (one, other) = twin_seeds(roof)
  Twins {
    tabs: [one, other].map(seed => open_tab("/?roof={roof.name}&nest={seed}", browser: "{seed}")),
    one: build(roof, one).nest,
    other: build(roof, other).nest,
  }
}

fn Twins.expect_alike(self) { expect @tabs[0].screen() == @tabs[1].screen() }

fn Twins.click(self, target: Str) {
  for tab in @tabs { tab.click(target) }
  @expect_alike()
}

fn Twins.click_each(self, targets: [Str]) {
  for target in targets { @click(target) }
}

// Lifts each stick that reads the same in both, starting with those whose loads differ.
fn Twins.weigh(self) {
  alike = @one.sticks().filter(stick => @one.reading(stick) == @other.reading(stick))
  for stick in alike.sorted_by(it => @one.pile.load(it) == @other.pile.load(it)) {
    @click("Lift {name(stick)}")
    @click("Hint")
  }

  for card in 1..=@tabs[0].count(css(".reading")) {
    if @tabs[0].count(css(".reading:nth-child({card}) summary")) == 0 { continue }
    @click(css(".reading:nth-child({card}) summary"))
    @click(css(".reading:nth-child({card}) .sum:first-child"))
    @click("Hint")
  }
}

// The sticks that can be taken from both, in order, short of the last, which would end the round.
fn Twins.safe_in_both(self) -> List<Stick> {
  var left = @one.sticks(), order = List<Stick>()
  while left.size > 1 {
    free = left.first_where(lower => {
      not left.any(upper => @one.pile.rests_on(upper, lower) or @other.pile.rests_on(upper, lower))
    }) else break

    order.push(free)
    left.retain(stick => stick != free)
  }

  order
}

test "twins look the same at every step, until the round is over" {
  set_time_limit(120s)
  twins = Twins.open(Roof.all[each(0..8)])
  twins.click("Hint")
  twins.weigh()
  for stick in twins.one.sticks() { twins.click("Plan {name(stick)}") }
  twins.click_each(["Draw Alder", "Draw Birch", "Draw Cedar", "Draw Alder", "Hint"])
  for tab in twins.tabs { tab.reload() }
  twins.click("Dismantle the nest")
  for stick in twins.safe_in_both() {
    twins.click("Take {name(stick)}")
    twins.click("Hint")
  }

  // Now the piles are shown, so the comparison has to notice.
  for tab in twins.tabs {
    for stick in twins.one.sticks().filter(it => not twins.safe_in_both().has(it)) {
      if not is_over(tab) { tab.click("Take {name(stick)}") }
    }

    expect is_over(tab)
  }

  expect twins.tabs[0].screen() != twins.tabs[1].screen()
}

test "twins ask the same questions before a spill" {
  set_time_limit(120s)
  twins = Twins.open(Roof.all[each(0..8)])
  if each(false, true) { twins.weigh() }
  twins.click_each(["Dismantle the nest", switch])
  order = twins.safe_in_both()

  // The sticks that would spill either twin come first, while all that's on them is still there.
  for stick in twins.one.sticks().filter(it => not order.has(it)) + order {
    twins.click("Take {name(stick)}")
    if twins.tabs[0].is_visible("Take {name(stick)}?") {
      twins.click(if order.has(stick) { "Take it" } else { "Not yet" })
    }
  }

  expect not twins.tabs[0].is_visible("The nest spilled")
}

const unspoken = ["class", "style", "transform", "d", "x", "y", "fill", "aria-description"]

// What `screen` leaves out, for this element and all that's in it but the tufts of moss.
fn attributes(tab: BrowserTab, path: Str) -> List<Text?> {
  var found = unspoken.map(it => tab.attribute(css(path), it))
  for at in 1..=tab.count(css("{path}:not(.moss) > *")) {
    found.extend(attributes(tab, "{path} > :nth-child({at})"))
  }

  found
}

test "twins are drawn the same, with different loads on the hook" {
  set_time_limit(120s)
  twins = Twins.open(:inn)
  expect twins.one.pile.load(5) != twins.other.pile.load(5)
  twins.click_each(["Lift Fir", css("summary"), css(".sum:first-child"), "Hint"])
  twins.click_each(["Plan Fir", "Plan Alder"])
  expect twins.tabs[0].count(css(".hooked.stick")) == 1 and twins.tabs[0].count(css(".sum")) == 2
  expect attributes(twins.tabs[0], "main") == attributes(twins.tabs[1], "main")
}
