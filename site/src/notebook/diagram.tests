import json
import test_tabs { BrowserTab, css, open_blank_tab, open_tab }
import ../rules/builder { build }
import ../rules/pile { Crossing }
import ../rules/save { Save }
import ../testing/devices { open_phone }
import ../testing/lines { points_along }
import ../testing/nests { bakery }
import ../testing/shown { drawing_in }
import ../testing/steps { click_each }

with test_tabs

fn lines(tab: BrowserTab) -> List<Text> {
  List.filled_by(tab.count(css(".line")), at => {
    tab.attribute(css(".line:nth-of-type({at + 1})"), "data-meaning") else ""
  })
}

fn join(tab: BrowserTab, upper: Str, lower: Str) {
  tab.click("Draw {upper}")
  tab.click("Draw {lower}")
}

test "choosing two sticks draws the first on the second, and doing it again rubs that out" {
  tab = open_tab("/")
  tab.click("Lift Birch")
  join(tab, "Alder", "Birch")
  expect lines(tab) == ["Alder rests on Birch"] and tab.texts(css(".tally")) == ["Adds up"]
  expect tab.bounding_box("Draw Alder").y < tab.bounding_box("Draw Birch").y
  expect tab.texts(css(".token")) == ["A 3", "B 7", "C 12"]
  tab.press_in("Draw Alder", "enter")
  tab.press_in("Draw Birch", "space")
  expect lines(tab) == []
}

test "the caption names the chosen stick, until Escape lets it go" {
  tab = open_tab(bakery)
  tab.click("Draw Alder")
  expect tab.texts(css(".caption")) == ["Alder rests on… Choose the stick beneath it."]
  tab.press("escape")
  expect tab.texts(css(".caption"))
    == ["Drag a stick onto one it rests on. Click a line to erase it."]
  tab.click("Draw Birch")
  expect tab.texts(css(".caption")) == ["Birch rests on… Choose the stick beneath it."]
  expect tab.is_visible("Nothing drawn")
}

test "a drag draws one line, leaves nothing picked, and a click rubs the line out" {
  tab = open_tab("/")
  tab.drag("Draw Cedar", "Draw Alder")
  expect lines(tab) == ["Cedar rests on Alder"]
  expect tab.count(css(".token[aria-pressed=true]")) == 0
  tab.point_at(css(".sketchpad"), 250.0, 103.0)
  tab.pointer_down()
  tab.pointer_up()
  expect lines(tab) == []
}

test "a gesture that's given up or interrupted draws nothing" {
  tab = open_tab("/")
  join(tab, "Alder", "Alder")
  tab.press_in("Draw Birch", "enter")
  tab.press("escape")
  tab.click("Draw Cedar")
  pad = css(".sketchpad")
  tab.finger_down(pad, 146.0, 228.0)
  tab.finger_move(pad, 250.0, 228.0)
  expect tab.count(css(".pending")) == 1
  tab.cancel_touch()
  tab.finger_down(pad, 146.0, 228.0)
  tab.finger_move(pad, 250.0, -40.0)
  tab.finger_up()
  expect lines(tab) == [] and tab.count(css(".pending")) == 0
}

test "a stick counts once through any routes, and a circle is refused" {
  tab = open_tab("/")
  click_each(tab, ["Lift Cedar", "Alder on Cedar", "Birch on Cedar"])
  join(tab, "Alder", "Birch")
  join(tab, "Cedar", "Alder")
  expect tab.is_visible("You've drawn Alder on Cedar, and sticks never rest in a circle.")
  tab.click("Alder on Cedar")
  expect tab.is_visible("You've drawn Alder on Cedar through Birch.")
  expect lines(tab) == ["Birch rests on Cedar", "Alder rests on Birch"]
  expect tab.texts(css(".tally")) == ["Adds up"]
}

test "the real pile is shown only at the end, beside the drawing" {
  tab = open_tab("/")
  join(tab, "Cedar", "Alder")
  tab.click("Dismantle the nest")
  expect not tab.is_visible("Under the moss")
  tab.click("Take Cedar")
  expect tab.is_visible("Under the moss") and tab.texts(css(".culprit")) == ["C 12"]
  expect lines(tab).sorted() == ["Alder rests on Birch", "Birch rests on Cedar"]
  tab.click("Your drawing")
  expect lines(tab) == ["Cedar rests on Alder"]
}

// Birch, Dogwood and Alder are in one column, and Birch lies on Alder.
test "a line that has a stick in its way is drawn round it" {
  tab = open_tab("/?roof=castle&nest=13")
  click_each(tab, ["Dismantle the nest", "Take Alder"])
  line = tab.bounding_box(css("[data-meaning='Birch rests on Alder'] .ink"))
  dogwood = tab.bounding_box(css(".token", text: "D 14"))
  expect line.x < dogwood.x and line.y < dogwood.y
}

fn open_drawing(drawn: [Crossing]) -> BrowserTab {
  tab = open_blank_tab()
  tab.set_reduced_motion(true)
  tab.store(:local, "round", json.encode(Save { roof: :castle, seed: 5, drawn }))
  tab.visit("/")
  tab
}

fn click_at(tab: BrowserTab, point: Point) {
  tab.point_at(css(".sketchpad"), point.x, point.y)
  tab.pointer_down()
  tab.pointer_up()
}

// Seven rows high, with Birch's and Juniper's lines running side by side to Alder.
fn tall_drawing() -> List<Crossing> {
  pairs: List<(Stick, Stick)> = [
    (1, 0), (2, 1), (3, 2), (4, 3), (5, 4), (6, 5), (7, 5), (6, 8), (9, 0), (7, 9),
  ]
  pairs.map(((upper, lower)) => Crossing { upper, lower })
}

test "a click on a line rubs out that line, and not the one beside it" {
  tab = open_drawing(tall_drawing())
  before = lines(tab)
  click_at(tab, Point { x: 265.0, y: 208.0 })
  expect lines(tab) == before.filter(line => line != "Birch rests on Alder")
}

test "the line that a click would rub out is marked, and a click far from any does nothing" {
  tab = open_drawing(tall_drawing())
  tab.point_at(css(".sketchpad"), 265.0, 205.0)
  expect tab.attribute(css(".line.aimed"), "data-meaning") == "Birch rests on Alder"
  click_at(tab, Point { x: 460.0, y: 30.0 })
  expect tab.count(css(".aimed")) == 0 and tab.count(css(".line")) == 10
}

// The points of a line where it shows on its own, clear of the sticks and of the other lines.
fn plain_points(layout: Layout, line: Line) -> List<Point> {
  others = layout.lines.filter(it => it != line).flat_map(it => points_along(it))
  points_along(line).filter(point => {
    others.all(other => point.distance_to(other) > 4.0) and layout.places.all(place => {
      (point.x - place.x).abs() > token_width / 2.0 + 2.0
        or (point.y - place.y).abs() > token_height / 2.0 + 2.0
    })
  })
}

test "a click anywhere that a line shows on its own rubs out just that line" {
  set_time_limit(120s)
  drawn = each(
    tall_drawing(),
    build(:castle, 0).nest.pile.crossings,
    build(:castle, 13).nest.pile.crossings,
  )
  (tab, pile) = (open_drawing(drawn), Pile.of(drawn))
  layout = Layout.of(pile, 10)
  var tried = 0
  for line in layout.lines {
    points = plain_points(layout, line)
    if points.is_empty() { continue }
    for at in [0, points.size / 2, points.size - 1] {
      click_at(tab, points[at])
      expect drawing_in(tab) == describe_all(Layout.of(pile.without(line.crossing), 10))
      tab.click("Undo")
    }

    tried += 1
  }

  // Two of the tall drawing's ten lines run close beside another all the way.
  expect tried >= layout.lines.size - 2
}

test "a drag that's given up with Escape leaves no stick chosen" {
  tab = open_tab("/")
  tab.hover("Draw Alder")
  tab.pointer_down()
  tab.point_at(css(".sketchpad"), 200.0, 100.0)
  tab.press("escape")
  tab.pointer_up()
  tab.click("Draw Birch")
  expect lines(tab) == []
}

test "a second finger doesn't take over a drag" {
  (tab, pad) = (open_tab("/"), css(".sketchpad"))
  tab.finger_down(pad, 146.0, 228.0)
  tab.finger_down(pad, 354.0, 228.0, finger: 2)
  tab.finger_move(pad, 250.0, 228.0)
  tab.finger_up()
  tab.finger_up(finger: 2)
  expect lines(tab) == ["Alder rests on Birch"]
}

test "a key that's held down chooses a stick once" {
  tab = open_tab("/")
  tab.press_in("Draw Alder", "enter")
  tab.focus("Draw Birch")
  tab.key_down("enter")
  tab.key_repeat("enter")
  tab.key_up("enter")
  tab.press_in("Draw Cedar", "enter")
  expect lines(tab) == ["Alder rests on Birch"]
}

type Upset = escape | finger_on_a_stick | finger_on_the_paper

fn upset_a_drag(tab: BrowserTab, upset: Upset) {
  if upset == :escape { return tab.press("escape") }
  pad = css(".sketchpad")
  tab.finger_down(pad, 354.0, if upset == :finger_on_a_stick { 228.0 } else { 100.0 }, finger: 2)
  tab.finger_move(pad, 420.0, 40.0, finger: 2)
  tab.finger_up(finger: 2)
}

test "whatever happens in a drag, it draws its own line or is given up, and leaves nothing begun" {
  set_time_limit(120s)
  (is_touch, upset, upset_at) = (each(false, true), each(Upset.all), each(0..3))
  (tab, pad) = (open_tab("/"), css(".sketchpad"))
  tab.focus("Draw Alder")

  // From Alder, across the paper, to Birch.
  for at, (x, y) in [(146.0, 228.0), (200.0, 100.0), (250.0, 228.0)] {
    if not is_touch {
      tab.point_at(pad, x, y)
      if at == 0 { tab.pointer_down() }
    } else if at == 0 {
      tab.finger_down(pad, x, y)
    } else {
      tab.finger_move(pad, x, y)
    }

    if at == upset_at { upset_a_drag(tab, upset) }
  }

  if is_touch { tab.finger_up() } else { tab.pointer_up() }
  expect lines(tab).join("") == if upset == :escape { "" } else { "Alder rests on Birch" }
  expect tab.count(css(".pending, .token[aria-pressed=true]")) == 0

  // The next gesture isn't lost to this one.
  tab.click("Draw Cedar")
  expect tab.texts(css(".token[aria-pressed=true]")) == ["C 12"]
}

test "on a phone the sticks are large where there's room, and the cards stay put" {
  tab = open_tab("/?roof={each("bakery", "castle")}&nest=5")
  tab.set_reduced_motion(true)
  tab.resize(390, 800)
  pad = tab.bounding_box(css(".sketchpad"))
  expect tab.bounding_boxes(css(".log")).all(box => box.width >= 55.0 and box.height >= 30.0)

  // A drag and a click on a line have to find their places on this paper too.
  tab.drag("Draw Cedar", "Draw Alder")
  expect lines(tab) == ["Cedar rests on Alder"]
  expect tab.bounding_boxes(css(".log")).all(box => box.width >= 55.0 and box.height >= 30.0)
  click_at(tab, Point { x: 141.0, y: 85.0 })
  expect lines(tab) == [] and tab.bounding_box(css(".sketchpad")).height == pad.height
}

test "on a phone a tall drawing takes no more of the page, and its sticks are still large" {
  (empty, tall) = (open_tab("/", browser: "empty"), open_drawing(tall_drawing()))
  for tab in [empty, tall] { tab.resize(390, 800) }
  pad = tall.bounding_box(css(".sketchpad"))
  expect (pad.height - empty.bounding_box(css(".sketchpad")).height).abs() < 0.5
  expect tall.bounding_boxes(css(".log")).all(box => box.width >= 45.0)
}

// Mill 0, with the drawing in the middle of the window.
fn open_mill_paper() -> BrowserTab {
  tab = open_phone("/?roof=mill&nest=0")
  tab.set_reduced_motion(true)
  tab.scroll_by(css("h1"), 0.0, tab.bounding_box(css(".sketchpad")).y - 400.0)
  tab
}

fn slide(tab: BrowserTab, from: Point, to: Point) {
  tab.finger_down(css(".sketchpad"), from.x, from.y)
  tab.finger_move(css(".sketchpad"), to.x, to.y)
  tab.finger_up()
}

fn paper_top(tab: BrowserTab) -> F64 { tab.bounding_box(css(".sketchpad")).y }

test "a swipe on blank paper scrolls, a drag from a stick draws, and a tap on a line erases" {
  tab = open_mill_paper()
  before = paper_top(tab)
  slide(tab, Point { x: 40.0, y: 90.0 }, Point { x: 40.0, y: 20.0 })
  scrolled = paper_top(tab)
  expect scrolled < before - 20.0 and lines(tab) == []

  tray = Layout.of(Pile(), 5, is_tall: true).places
  slide(tab, tray[1], tray[0])
  expect lines(tab) == ["Birch rests on Alder"] and paper_top(tab) == scrolled

  drawn = Layout.of(Pile.of([Crossing { upper: 1, lower: 0 }]), 5, is_tall: true).places
  tab.finger_down(css(".sketchpad"), drawn[0].x, (drawn[0].y + drawn[1].y) / 2.0)
  tab.finger_up()
  expect lines(tab) == []
}
