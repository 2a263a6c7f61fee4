import ../play
import ../pointers
import ../ruler { Ruler }
import ../rules/viewport { StageSize, Viewport }
import ../workshop
import ./figure { Figure }
import ./handles { HandleMargins, Handles }
import ./lattice { Highlight, PickedCell }
import ./number_tag { NumberTag }
import ./pins { PinMargins, Pins }
import ./prizes { Markers, Prizes }
import ./pups { DogMargin, Leash, ToyDog }
import ./reach { Reach }
import ./street { Street }
import ./targets { Targets }

pub view Stage() {
  var size = StageSize {}
  live camera = play.toy.camera
  live viewport = Viewport { camera: @camera, stage: @size }
  live linkage = play.toy.linkage(workshop.part)
  live all = [play.toy.walker.legs] + play.toy.dogs.map(dog => dog.leash)

  // Measuring makes the browser lay the page out, so it's only done for the markers or a number.
  task measure {
    run while not workshop.is_on_errand or pointers.picked_cell is not none

    loop {
      @size = Ruler.stage_size()
      _ = await Window.next_frame()
    }
  }

  // The browser fits the camera's box to the stage, and fills what's left with more of the street.
  <svg
    id="stage"
    viewBox="{@camera.left} {-@camera.top} {@camera.width()} {@camera.height()}"
    preserveAspectRatio="xMidYMax meet"
    role="group"
    aria-label="A toy dog walker on scissor legs, with three dogs on scissor leashes"
    on.pointermove={pointers.drag(event)}
    on.pointerup={pointers.end_press(event)}
    on.pointercancel={pointers.end_press(event)}
    // A held piece keeps the pointer on the stage, so this is only heard once the piece has gone.
    on.pointerleave={pointers.end_press(event)}
  >
    <g transform="scale(1 -1)">
      <Street/>
      <Prizes/>
      if not workshop.is_on_errand { <Markers viewport={@viewport}/> }
      if play.trail is some(trail) { <Reach trail={trail}/> }
      // Each piece has an unseen margin that makes it easier to catch. These lie behind the whole
      // toy, so that none takes a press from a piece that's drawn there.
      for dog in play.toy.dogs key dog.pup { <DogMargin dog={dog}/> }
      <HandleMargins legs={play.toy.walker.legs}/>
      <PinMargins/>
      for dog in play.toy.dogs key dog.pup {
        <g id={dog.pup.name} class="paint-{dog.pup.name}">
          <Leash leash={dog.leash}/>
          <ToyDog dog={dog}/>
        </g>
      }
      // The handles are in front of the dogs, or one that stood there would take the press.
      <Handles legs={play.toy.walker.legs}/>
      <Figure walker={play.toy.walker}/>
      if (workshop.errand, play.course, play.current_run)
          is (some(errand), some(course), some(run)) {
        <Targets errand={errand} course={course} run={run} key={errand.number}/>
      }
      // Only the picked cell and pins go in front of a highlight. The legs' is the largest, so it's
      // behind the others.
      <g id="highlight-legs"><Highlight linkage={play.toy.walker.legs}/></g>
      for dog in play.toy.dogs key dog.pup {
        <g id="highlight-{dog.pup.name}"><Highlight linkage={dog.leash}/></g>
      }
      if pointers.picked is some(picked) {
        <g id="picked"><PickedCell linkage={@linkage} cross={picked.cross} all={@all}/></g>
      }
      <Pins/>
    </g>
    if pointers.picked is some(picked) {
      <NumberTag
        number={picked.cell + 1}
        cross={picked.cross}
        highlights={@all.map(it => it.tightest_cell())}
        viewport={@viewport}
        key={picked.cell}
      />
    }
  </svg>
}
