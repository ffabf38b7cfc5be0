// Yes-or-no questions. One opens on the screen, with its answers clear of the press that raised it.
import widgets/dialog
import ./point { Point }
import ./rules/sticks { Stick }
import ./sight { Display, Sight }
import ./woods { name, names }

type Place = middle | foot | head

// A question needs this much room each way, and is shrunk if a zoom leaves it less.
const least_room = 320.0

// In a window that's wider than this, a question can open in the middle.
const widest_phone = 864.0

var is_open = false
var sight = Sight { width: least_room, height: least_room }

// The press that raised the question, as a spot on the screen, which no pan or zoom moves.
var finger = Point { x: 0.0, y: 0.0 }

pub fn agrees_to_leave() -> Bool {
  await ask(
    "Leave this nest?",
    detail: "Your readings, your drawing and your plan will be lost.",
    accept: "Leave",
    decline: "Stay",
  )
}

// A destructive question starts with the focus on "Not yet", so a stray Enter takes nothing.
pub fn agrees_to_take(stick: Stick, at_risk: [Stick]) -> Bool {
  claim if result { dialog.confirm returned true }

  await ask(
    "Take {name(stick)}?",
    detail: "{names(at_risk)} could fall, going by your notebook.",
    accept: "Take it",
    decline: "Not yet",
    is_destructive: true,
  )
}

pub fn ask(
  title: Str,
  detail: Str,
  accept: Str,
  decline: Str,
  is_destructive: Bool = false,
) -> Bool {
  claim if result { dialog.confirm returned true }

  @sight = Display.sight()
  @finger = Display.last_press()
  @is_open = true
  is_agreed = await dialog.confirm(
    title,
    detail: detail,
    accept: accept,
    decline: decline,
    is_destructive: is_destructive,
  )
  @is_open = false
  is_agreed
}

task stay_in_sight {
  run while @is_open

  loop {
    _ = await Window.next_frame()
    @sight = Display.sight()
  }
}

// In the middle of a wide window, the answers are below its center and to the right. At the foot
// they're well within the strip that's left here, and at the head they're well above it.
fn place_clear_of(spot: Point, width: F64, height: F64) -> Place {
  if width > widest_phone and (spot.x < width / 2.0 or spot.y < height / 3.0) { return :middle }
  strip = min(130.0, height / 3.0)
  if spot.y < height - strip { :foot } else { :head }
}

pub view Questions(...div) {
  scale = min(1.0, min(@sight.width, @sight.height) / least_room)

  // These are in the question's own pixels, before it's shrunk.
  (width, height) = (@sight.width / scale, @sight.height / scale)
  spot = Point { x: @finger.x / @sight.zoom / scale, y: @finger.y / @sight.zoom / scale }

  <div
    class="question {place_clear_of(spot, width, height).name}"
    class.cramped={height < 440.0}
    style.--left="{@sight.left}px"
    style.--top="{@sight.top}px"
    style.--width="{width}px"
    style.--height="{height}px"
    style.--scale={scale}
    ...
  >
    <dialog.ConfirmDialog/>
  </div>
}
