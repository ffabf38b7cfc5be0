// Reads back what the page shows.
import test_tabs { BrowserTab, css }
import ../woods { Wood }

pub fn is_over(tab: BrowserTab) -> Bool { tab.is_visible("Under the moss") }

pub fn drawing_in(tab: BrowserTab) -> Text? { tab.attribute(css(".sketchpad"), "aria-description") }

pub fn order_in(tab: BrowserTab) -> List<Text> { tab.texts(css(".step strong")) }

// Each row of the plan, as in "Birch: Unsure (Dogwood)".
pub fn plan_in(tab: BrowserTab) -> List<Text> {
  (order, rows) = (order_in(tab), tab.texts(css(".step p")))
  List.filled_by(rows.size, at => "{order[at]}: {in_brief(rows[at])}")
}

// A verdict and the sticks that it names, as in "Unsure (Alder, Birch)".
fn in_brief(words: Str) -> Text {
  kind = ["Blocked", "Unsure", "Check your sums", "Safe"].first_where(it => words.contains(it))
    else panic("there's no verdict in {words}")
  why = words.cut_text(kind).1 else ""
  named = Wood.all.map(it => it.title).filter(it => why.contains(it))
  in_order = named.sorted_by(it => why.find_bytes(it) else 0)
  if named.is_empty() { kind } else { "{kind} ({in_order.join(", ")})" }
}

// The open question's title and detail, or nothing.
pub fn question_in(tab: BrowserTab) -> List<Text> { tab.texts(css("dialog h2, dialog h2 + p")) }

// What `question_in` gives for the question before a spill.
pub fn spill_question(stick: Str, at_risk: Str) -> List<Text> {
  ["Take {stick}?", "{at_risk} could fall, going by your notebook."]
}

// All that the page shows of the round, including whether each stick would be lifted or taken.
pub fn round_in(tab: BrowserTab) -> List<Text> {
  tab.texts(css(".step, .place, .follow:enabled"))
    + tab.texts(css("[aria-current=true], .token, .words h2, .guidance, .awards .won, .reading"))
    + tab.texts(css(".stick.taken, .stick.fallen, .stick[aria-label^=Lift]"))
    + [tab.attribute(css(".diagram"), "aria-description") else ""]
}
