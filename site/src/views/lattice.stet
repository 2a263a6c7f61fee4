// Draws any linkage: its strips, its rivets, and the highlight on its tightest cell. All of them
// move in every frame, so each color is one path, which costs the browser far less than a shape for
// each.
import ../rules/linkage { Linkage }
import ../rules/point { Point }
import ../rules/rivets { rivet_places }
import ../rules/strip { Strip }
import ./svg { path_through, placement }

pub view Lattice(linkage: Linkage) {
  live size = linkage.strip_length / 100.0

  <g class="lattice" class.stopped={linkage.opening.is_stopped} style.--size="{@size}px">
    <g class="halo" transform={placement(linkage.tightest_cell().from_left.middle)}>
      <circle r={40.0 * @size}/>
    </g>
    <g class="back"><Layer strips={linkage.cells.map(cell => cell.from_right)}/></g>
    <g class="front"><Layer strips={linkage.cells.map(cell => cell.from_left)}/></g>
    <Rivets places={rivet_places(linkage)}/>
  </g>
}

// The tightest cell again, in gold or red. It's a view of its own so that the stage can put it in
// front of the whole toy.
pub view Highlight(linkage: Linkage) {
  live size = linkage.strip_length / 100.0
  live strips = [linkage.tightest_cell().from_right, linkage.tightest_cell().from_left]
  live holes = @strips.flat_map(strip => [strip.foot, strip.middle, strip.head])

  <g class="lattice" class.stopped={linkage.opening.is_stopped} style.--size="{@size}px">
    for layer, strip in @strips key layer {
      <path class="edge" d={line_along(strip)}/>
      <path class="paint tightest" d={line_along(strip)}/>
    }
    <Rivets places={rivet_places(linkage).filter(place => @holes.has(place))}/>
  </g>
}

view Layer(strips: List<Strip>) {
  live lines = strips.map(line_along)

  <path class="edge" d={@lines.join(" ")}/>
  <path class="paint even" d={every_other(@lines, 0)}/>
  <path class="paint odd" d={every_other(@lines, 1)}/>
}

view Rivets(places: List<Point>) {
  live dots = places.map(place => path_through([place]) + " h 0").join(" ")

  <path class="rivets edge" d={@dots}/>
  <path class="rivets brass" d={@dots}/>
}

fn line_along(strip: Strip) -> Text { path_through([strip.foot, strip.head]) }

fn every_other(lines: [Text], first: Int) -> Text {
  lines.chunks(2).filter_map(pair => pair.get(first)).join(" ")
}
