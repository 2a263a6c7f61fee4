import ../grip
import ../play
import ./figure { Figure }
import ./handles { Handles }
import ./street { Street }

pub view Stage() {
  live camera = play.toy.camera

  // The browser fits the camera's box to the stage, and fills what's left with more of the street.
  <svg
    id="stage"
    viewBox="{@camera.left} {-@camera.top} {@camera.width()} {@camera.height()}"
    preserveAspectRatio="xMidYMax meet"
    role="img"
    aria-label="A toy dog walker on scissor legs"
    on.pointermove={grip.drag(event)}
    on.pointerup={grip.let_go(event)}
    on.pointercancel={grip.let_go(event)}
  >
    <g transform="scale(1 -1)">
      <Street/>
      <Handles legs={play.toy.walker.legs}/>
      <Figure walker={play.toy.walker}/>
    </g>
  </svg>
}
