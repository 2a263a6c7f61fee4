// Dragging on the stage. The camera moves during a drag, so each is measured on the screen from
// where it began.
import ./play { Percent }
import ./rules/point { Point }

const pixels_per_percent = 1.5

type Held = handle(inward: F64, from: Percent)
data Grip { held: Held, pointer: Int, start: Point }

var grip: Grip? = none

pub fn grab_handle(inward: F64, event: PointerEvent) { grab(:handle(inward, play.handles), event) }

// A second finger takes over from the first.
fn grab(held: Held, event: PointerEvent) {
  if event.button != 0 { return }
  @grip = Grip { held, pointer: event.id, start: screen_point(event) }
}

pub fn drag(event: PointerEvent) {
  current = @grip else return
  if current.pointer != event.id { return }
  moved = screen_point(event) - current.start
  match current.held {
    :handle(inward, from) => {
      percent = F64(from) + moved.x * inward / pixels_per_percent
      play.set_handles(percent.round().to_int_clamped(0, 100))
    }
  }
}

pub fn let_go(event: PointerEvent) {
  if @grip?.pointer == event.id { @grip = none }
}

fn screen_point(event: PointerEvent) -> Point { Point { x: event.client_x, y: -event.client_y } }
