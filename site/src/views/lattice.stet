// Draws any linkage: its strips, its rivets, and the highlight on its tightest cell. All of them
// move in every frame, so each color is one path, which costs the browser far less than a shape for
// each.
import ../rules/linkage { Linkage }
import ../rules/rivets { rivet_places }
import ../rules/strip { Strip }
import ./svg { path_through, placement }

pub view Lattice(linkage: Linkage) {
  live tightest = linkage.tightest_cell()
  live size = linkage.strip_length / 100.0
  live dots = rivet_places(linkage).map(place => path_through([place]) + " h 0").join(" ")

  <g class="lattice" class.stopped={linkage.opening.is_stopped} style.--size="{@size}px">
    <g class="halo" transform={placement(@tightest.from_left.middle)}>
      <circle r={40.0 * @size}/>
    </g>
    <g class="back">
      <Layer strips={linkage.cells.map(cell => cell.from_right)} tightest={@tightest.from_right}/>
    </g>
    <g class="front">
      <Layer strips={linkage.cells.map(cell => cell.from_left)} tightest={@tightest.from_left}/>
    </g>
    <path class="rivets edge" d={@dots}/>
    <path class="rivets brass" d={@dots}/>
  </g>
}

view Layer(strips: List<Strip>, tightest: Strip) {
  live lines = strips.map(line_along)

  <path class="edge" d={@lines.join(" ")}/>
  <path class="paint even" d={every_other(@lines, 0)}/>
  <path class="paint odd" d={every_other(@lines, 1)}/>
  <path class="paint tightest" d={line_along(tightest)}/>
}

fn line_along(strip: Strip) -> Text { path_through([strip.foot, strip.head]) }

fn every_other(lines: [Text], first: Int) -> Text {
  lines.chunks(2).filter_map(pair => pair.get(first)).join(" ")
}
