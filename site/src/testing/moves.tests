// Moves for a test to draw at random. One that the page doesn't offer just then is passed over.
import test_tabs { BrowserTab, css }
import ./shown { is_over }
import ./steps { click_each, click_if_there }
import ../rules/sticks { Stick }
import ../woods { name }

// `choose` is the same gesture whether it will lift the stick or take it.
pub type Move =
  | choose(Stick)
  | switch_scale
  | draw(Stick, Stick)
  | clear
  | hint
  | plan(Stick)
  | follow

pub fn make(tab: BrowserTab, move: Move) {
  if is_over(tab) { return }
  match move {
    :choose(stick) =>
      click_if_there(tab, css(".stick:not(.taken)[aria-label$={name_in(tab, stick)}]"))
    :switch_scale => click_if_there(tab, css(".controls .row > button:not(.ghost, .follow)"))
    :draw(upper, lower) =>
      click_each(tab, ["Draw {name_in(tab, upper)}", "Draw {name_in(tab, lower)}"])
    :clear => click_if_enabled(tab, "Clear")
    :hint => tab.click("Hint")
    :plan(stick) => click_if_enabled(tab, "Plan {name_in(tab, stick)}")
    :follow => {
      click_if_there(tab, css(".follow:enabled"))
      expect not tab.is_visible("The nest spilled")
    }
  }
}

// A move's stick is counted round the nest, so that every move names one that the nest has.
pub fn name_in(tab: BrowserTab, stick: Stick) -> Text { name(stick % tab.count(css(".stick"))) }

fn click_if_enabled(tab: BrowserTab, target: Str) {
  if tab.is_enabled(target) { tab.click(target) }
}
