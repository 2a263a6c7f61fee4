import ../pieces { Piece }
import ../pointers

// A handle or a dog, or else the unseen margin that makes it easier to catch. A margin has no
// label, so a finger on one gets whichever piece the browser guesses. A caller has to pass a class,
// or its own style sheet won't reach the group.
pub view Grabbable(piece: Piece, is_margin: Bool = false, children: view(), ...g) {
  <g
    ...
    data-piece={if is_margin { none } else { some(piece.label()) }}
    on.pointerdown={pointers.press(piece, event)}
    // With both handlers it keeps a pressed pointer, even off the stage. The moves bubble up to the
    // stage, which does the dragging.
    on.pointermove={}
  >
    children()
  </g>
}
