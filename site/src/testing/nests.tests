// Rounds that several tests start from.
import test_tabs { BrowserTab, open_tab }
import ./steps { click_each, switch }

// This has Alder (3 oz) on Birch (7 oz) on Cedar (12 oz). It's also the nest that "/" begins with.
pub const bakery = "/?roof=bakery&nest=15"

// This has Birch (6 oz) and Cedar (9 oz) on Alder (2 oz), and Dogwood (16 oz) on Cedar.
pub const forge = "/?roof=forge&nest=5"

// Leaves Alder Safe, the scale away and the switch on.
pub fn mark_bakery(tab: BrowserTab) {
  click_each(tab, ["Lift Birch", "Alder on Birch", "Dismantle the nest", switch])
}

// Both cards are marked with what really came up.
pub fn open_marked_mill() -> BrowserTab {
  tab = open_tab("/?roof=mill&nest=0")
  click_each(tab, ["Lift Alder", "Lift Dogwood"])
  click_each(tab, ["Birch on Alder", "Cedar on Alder", "Dogwood on Alder", "Cedar on Dogwood"])
  tab
}

// Every card adds up, but Cedar's is marked with the wrong one of its two sums.
pub fn open_misread_inn() -> BrowserTab {
  tab = open_tab("/?roof=inn&nest=193")
  click_each(tab, ["Lift Birch", "Lift Dogwood", "Lift Cedar", "Elm on Birch", "Gorse on Birch"])
  click_each(tab, ["Alder on Dogwood", "Elm on Dogwood", "Fir on Cedar", "Gorse on Cedar"])
  tab
}
