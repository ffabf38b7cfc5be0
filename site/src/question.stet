// The page's two yes-or-no questions. One opens on the screen, with its answers clear of the press
// that raised it. Its styles are in question.css.
import widgets/dialog
import ./point { Point }
import ./rules/sticks { Stick }
import ./sight { Display, Sight }
import ./woods { name, names }

type Question = leave_nest | take_stick
type Place = middle | foot | head

// These are in pixels. The strip and the roomy height are round numbers above what was measured,
// so measure again if the words or the styles change. test/question.mjs tries them.

// A question needs this much room each way, and is shrunk if a zoom leaves it less.
const least_room = 320.0

// At the foot, the answers are in the lowest 88 pixels, and a press should miss them by 24. So one
// in this strip sends the question to the head.
const foot_strip = 130.0

// At the head, the longest question's answers reach 239 pixels down. To miss the strip by 24 takes
// a window of 393, so in one that's shorter than this, the question is set closer.
const least_roomy_height = 440.0

// This is the 54rem up to which the style sheets put the notebook below the nest.
const widest_narrow_window = 54.0 * 16.0

var open: Question? = none
var in_sight = Sight { width: least_room, height: least_room }

// The press that raised the question, as a spot on the screen, which no pan or zoom moves.
var finger = Point { x: 0.0, y: 0.0 }

pub fn agrees_to_leave() -> Bool {
  await ask(
    :leave_nest,
    "Leave this nest?",
    detail: "Your readings, your drawing and your plan will be lost.",
    accept: "Leave",
    decline: "Stay",
  )
}

pub fn agrees_to_take(stick: Stick, at_risk: [Stick]) -> Bool {
  claim if result { dialog.confirm returned true }

  await ask(
    :take_stick,
    "Take {name(stick)}?",
    detail: "{names(at_risk)} could fall, going by your notebook.",
    accept: "Take it",
    decline: "Not yet",
  )
}

fn ask(question: Question, title: Str, detail: Str, accept: Str, decline: Str) -> Bool {
  claim if result { dialog.confirm returned true }

  @in_sight = Display.sight()
  @finger = Display.last_press()
  @open = question

  // A destructive question starts with the focus on "Not yet", so a stray Enter takes nothing.
  is_agreed = await dialog.confirm(
    title,
    detail: detail,
    accept: accept,
    decline: decline,
    is_destructive: question == :take_stick,
  )
  @open = none
  is_agreed
}

task stay_in_sight {
  run while @open is not none

  loop {
    _ = await Window.next_frame()
    @in_sight = Display.sight()
  }
}

// In the middle of a wide window, the answers are below its center and to the right. A very short
// window has a thinner strip, so that the answers at its head still miss it.
fn place_clear_of(spot: Point, width: F64, height: F64) -> Place {
  is_wide = width > widest_narrow_window
  if is_wide and (spot.x < width / 2.0 or spot.y < height / 3.0) { return :middle }
  if spot.y < height - min(foot_strip, height / 3.0) { :foot } else { :head }
}

// The page's outermost element. It hears every press, since any may raise a question.
pub view WithQuestions(children: view(), ...div) {
  <div on.pointerup={sight.note_press(event)} ...>
    children()
    <PlacedDialog/>
  </div>
}

view PlacedDialog() {
  scale = min(1.0, min(@in_sight.width, @in_sight.height) / least_room)

  // These are in the question's own pixels, before it's shrunk.
  (width, height) = (@in_sight.width / scale, @in_sight.height / scale)
  spot = Point { x: @finger.x / @in_sight.zoom / scale, y: @finger.y / @in_sight.zoom / scale }

  <div
    class="question {place_clear_of(spot, width, height).name}"
    class.cramped={height < least_roomy_height}
    style.--left="{@in_sight.left}px"
    style.--top="{@in_sight.top}px"
    style.--width="{width}px"
    style.--height="{height}px"
    style.--scale={scale}
    // A press that doesn't answer the question mustn't move the focus from "Not yet".
    on.mousedown={if @open == :take_stick { event.prevent_default() }}
  >
    <dialog.ConfirmDialog/>
  </div>
}
