// Draws any linkage: its strips, its rivets, and the highlight on its tightest cell. All of them
// move in every frame, so each color is one path, which costs the browser far less than a shape for
// each.
import ../rules/cross { Cross }
import ../rules/linkage { Linkage }
import ../rules/point { Point }
import ../rules/rivets { rivet_places }
import ../rules/strip { Strip }
import ./svg { path_through, placement }

pub view Lattice(linkage: Linkage) {
  live size = linkage.strip_length / 100.0

  <g class="lattice" class.stopped={linkage.opening.is_stopped} style.--size="{@size}px">
    <g class="halo" transform={placement(linkage.tightest_cell().from_left.middle)}>
      <circle r={40.0 * @size}/>
    </g>
    <g class="back"><Layer strips={linkage.cells.map(cell => cell.from_right)}/></g>
    <g class="front"><Layer strips={linkage.cells.map(cell => cell.from_left)}/></g>
    <Rivets places={rivet_places(linkage)}/>
  </g>
}

// The tightest cell again, in gold or red. It's a view of its own so that the stage can put it in
// front of the whole toy.
pub view Highlight(linkage: Linkage) {
  live size = linkage.strip_length / 100.0

  <g class="lattice" class.stopped={linkage.opening.is_stopped} style.--size="{@size}px">
    <Repainted linkage={linkage} cross={linkage.tightest_cell()} paint="tightest"/>
  </g>
}

// The picked cell again, to go in front of the highlights of `all` the linkages. One that it would
// hide shows as a rim around it.
pub view PickedCell(linkage: Linkage, cross: Cross, all: List<Linkage>) {
  live size = linkage.strip_length / 100.0

  <g class="lattice" style.--size="{@size}px">
    for index, other in all key index {
      under = other.tightest_cell()
      if under.from_left.middle.distance_to(cross.from_left.middle) > 9.0 * @size { continue }
      lines = "{line_along(under.from_right)} {line_along(under.from_left)}"
      <g class="rim" class.stopped={other.opening.is_stopped}>
        <path class="edge" d={lines}/>
        <path class="paint tightest" d={lines}/>
      </g>
    }
    <g class="strips"><Repainted linkage={linkage} cross={cross} paint="picked"/></g>
  </g>
}

view Repainted(linkage: Linkage, cross: Cross, paint: Literal) {
  live strips = [cross.from_right, cross.from_left]
  live holes = @strips.flat_map(strip => [strip.foot, strip.middle, strip.head])

  for layer, strip in @strips key layer {
    <path class="edge" d={line_along(strip)}/>
    <path class="paint {paint}" d={line_along(strip)}/>
  }
  <Rivets places={rivet_places(linkage).filter(place => @holes.has(place))}/>
}

view Layer(strips: List<Strip>) {
  live lines = strips.map(line_along)

  <path class="edge" d={@lines.join(" ")}/>
  <path class="paint even" d={every_other(@lines, 0)}/>
  <path class="paint odd" d={every_other(@lines, 1)}/>
}

view Rivets(places: List<Point>) {
  live dots = places.map(place => path_through([place]) + " h 0").join(" ")

  <path class="rivets edge" d={@dots}/>
  <path class="rivets brass" d={@dots}/>
}

fn line_along(strip: Strip) -> Text { path_through([strip.foot, strip.head]) }

fn every_other(lines: [Text], first: Int) -> Text {
  lines.chunks(2).filter_map(pair => pair.get(first)).join(" ")
}
