// The rivets that pointers are over.
import ./pieces { Pointer, pin_under, pointer_of }
import ./rules/pick { Cue }

var pointers = Map<Int, Pointer>()

pub live cues: List<Cue> = @pointers.values().filter_map(pointer => {
  pin = try pin_under(pointer)
  Cue { way: :pointer, part: pin.part, cell: pin.cell }
})

// A finger doesn't point, since it takes hold of whatever it lands on.
pub fn follow(event: PointerEvent) {
  if not event.touch and pointer_of(event) is some(pointer) { @pointers[event.id] = pointer }
}

pub fn forget(event: PointerEvent) { _ = @pointers.swap_remove(event.id) }
