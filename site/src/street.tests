import test_tabs { BrowserTab, css, open_tab }

with test_tabs

fn clear_first_nest(tab: BrowserTab, first_steps: [Str]) {
  for step in first_steps { tab.click(step) }
  for step in ["Dismantle the nest", "Take Alder", "Take Birch", "Take Cedar"] { tab.click(step) }
}

test "each feather has to be earned" {
  for (browser, steps, awards) in [
    ("careful", "Lift Birch,Alder on Birch", "Nest moved,Drawing adds up,No hints"),
    ("helped", "Hint,Lift Birch,Alder on Birch", "Nest moved,Drawing adds up"),
    ("muddled", "Lift Birch,Cedar on Birch", "Nest moved,No hints"),
    ("lucky", "Draw Alder,Draw Birch", "Nest moved,No hints"),
  ] {
    tab = open_tab("/", browser: browser)
    clear_first_nest(tab, steps.split(',').list())
    expect tab.texts(css(".awards .won")).join(",") == awards
    expect tab.count(css("[aria-label=Bakery] .won")) == tab.count(css(".awards .won"))
  }
}

test "a roof keeps its best result, even from two tabs at once" {
  (first, second) = (open_tab("/"), open_tab("/"))
  second.click("Hint")
  clear_first_nest(first, ["Lift Birch", "Alder on Birch"])
  clear_first_nest(second, [])
  second.reload()
  expect second.count(css(".awards .won")) == 1 and second.count(css("nav .won")) == 3
}

test "leaving a nest that has been begun needs a second thought" {
  tab = open_tab("/")
  for step in ["Castle", "Lift Juniper", "Inn", "Stay"] { tab.click(step) }
  expect tab.count(css(".stick")) == 10 and tab.is_visible("4 lifts left")
  for step in ["Draw Juniper", "Inn", "Leave", "Draw Alder"] { tab.click(step) }
  expect tab.count(css(".stick")) == 7 and tab.is_visible("3 lifts left")
  expect tab.count(css(".line")) == 0 and tab.texts(css("[aria-current=true]")) == ["Inn"]
}

test "a reload doesn't forget a hint" {
  tab = open_tab("/")
  tab.click("Hint")
  tab.reload()
  clear_first_nest(tab, [])
  expect tab.texts(css(".awards .won")) == ["Nest moved"]
}

test "feathers go to the roof that earned them, and a spill earns none" {
  tab = open_tab("/?roof=forge&nest=5")
  for step in ["Dismantle the nest", "Take Birch", "Take Dogwood", "Take Cedar"] { tab.click(step) }
  expect tab.count(css("nav .won")) == 0
  tab.click("Take Alder")
  expect tab.count(css("[aria-label=Forge] .won")) == 2 and tab.count(css("nav .won")) == 2
  tab.visit("/?roof=mill&nest=5")
  for step in ["Dismantle the nest", "Take Elm", "Take Dogwood"] { tab.click(step) }
  expect tab.is_visible("The nest spilled") and tab.count(css(".awards")) == 0
  expect tab.count(css("[aria-label=Forge] .won")) == 2 and tab.count(css("nav .won")) == 2
}
