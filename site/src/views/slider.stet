// A slider that a finger can scroll from. The browser moves a knob to wherever a finger lands,
// before it knows what that finger is doing. So its value is held back until the finger has gone
// sideways, or has been lifted without scrolling.
import browser

// In pixels. A finger can wander this far before the browser decides whether it's scrolling.
const slop = 15.0

type Gesture = undecided | sliding | scrolling

data Finger { pointer: Int, x: F64, y: F64, gesture: Gesture = :undecided }

// `on.grab` passes on the event with which a finger begins to drag the knob. A caller has to pass a
// class, or its own style sheet won't reach the input.
pub view Slider(position: Int, on.grab: PointerEvent, on.slide: Int, on.finish, ...input) {
  var finger: Finger? = none
  var held_back: Int? = none
  live is_holding_back = @finger is some(it) and it.gesture != :sliding

  fn land(event: PointerEvent) {
    @held_back = none
    @finger = if event.touch or event.pen {
      Finger { pointer: event.id, x: event.client_x, y: event.client_y }
    } else {
      none
    }
  }

  fn hold_back(value: Int, handle: EventHandle) {
    @held_back = value
    if input_of(handle) is some(input) { input.value = "{position}" }
  }

  fn follow(event: PointerEvent) {
    moved = @finger else return
    if moved.pointer != event.id or moved.gesture != :undecided { return }
    if (event.client_x - moved.x).abs() <= max(slop, (event.client_y - moved.y).abs()) { return }
    @finger = Finger { ..moved, gesture: :sliding }
    take_focus(event.handle)
    on.grab(event)
  }

  fn lift(event: PointerEvent) {
    lifted = @finger else return
    if lifted.pointer != event.id { return }
    if lifted.gesture == :undecided {
      take_focus(event.handle)
      if @held_back is some(value) { on.slide(value) }
    }

    @finger = none
    on.finish()
  }

  fn give_up(event: PointerEvent) {
    if edit @finger is some(it) and it.pointer == event.id { it.gesture = :scrolling }
  }

  <input
    type="range"
    ...
    value={position}
    on.input={if @is_holding_back { hold_back(value, event.handle) } else { on.slide(value) }}
    on.change={if not @is_holding_back { on.finish() }}
    on.pointerdown={land(event)}
    on.pointermove={follow(event)}
    on.pointerup={lift(event)}
    on.pointercancel={give_up(event)}
    // The browser can go on moving the knob after it has begun to scroll, until the touch ends.
    on.touchend={@finger = none}
    on.touchcancel={@finger = none}
  />
}

// The browser gives a slider the focus for a click, but not for a touch.
fn take_focus(handle: EventHandle) {
  if input_of(handle) is some(input) { input.focus(focus_visible: false, prevent_scroll: true) }
}

fn input_of(handle: EventHandle) -> HTMLInputElement? {
  (try (try browser.event_of(handle)).target).as<HTMLInputElement>()
}
