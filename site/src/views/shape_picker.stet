// A button for each ready-made shape, with a sketch of how it opens.
import icons { Icon }
import ../rules/cell { Shift }
import ../rules/linkage { Linkage }
import ../rules/shapes { Shape }
import ../workshop
import ./svg { path_through }

pub view ShapePicker() {
  <div class="shapes" role="group" aria-label="Ready-made shapes">
    for shape in Shape.all {
      <button
        class="plain"
        aria-pressed={shape.applied_to(workshop.notches) == workshop.notches}
        on.click={workshop.apply(shape)}
      >
        <Sketch shape={shape}/>
        {shape.title}
      </button>
    }
    <button class="plain" on.click={workshop.mirror()}>
      <span class="sketch"><Icon name={icons.flip_horizontal_2}/></span>
      "Mirror"
    </button>
  </div>
}

view Sketch(shape: Shape) {
  shifts = shape.applied_to([0, 0, 0, 0]).map(notch => Shift(F64(notch) / 100.0))
  linkage = Linkage(shifts, 0.85, 100.0)
  strips = linkage.cells.flat_map(cell => [cell.from_left, cell.from_right])
  middle = linkage.heads().center().x / 2.0

  <svg class="sketch" viewBox="{middle - 195.0} -375 390 390" aria-hidden="true">
    <path
      transform="scale(1 -1)"
      d={strips.map(strip => path_through([strip.foot, strip.head])).join(" ")}
    />
  </svg>
}
