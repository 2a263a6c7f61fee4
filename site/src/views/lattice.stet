// Draws any linkage: its strips, its rivets, and the highlight on its tightest cell.
import ../rules/linkage { Linkage }
import ../rules/rivets { rivet_places }
import ../rules/strip { Strip }
import ./svg { path_through, placement }

pub view Lattice(linkage: Linkage) {
  live tightest = linkage.opening.tightest
  live size = linkage.strip_length / 100.0

  <g class="lattice" class.stopped={linkage.opening.is_stopped} style.--size="{@size}px">
    <g class="halo" transform={placement(linkage.cells[@tightest].from_left.middle)}>
      <circle r={40.0 * @size}/>
    </g>

    // A zigzag changes sides from one cell to the next, and keeps its color all the way.
    for index, cell in linkage.cells key index {
      <Slat strip={cell.from_right} is_pale={index % 2 == 1} is_tightest={index == @tightest}/>
    }
    for index, cell in linkage.cells key index {
      <Slat strip={cell.from_left} is_pale={index % 2 == 0} is_tightest={index == @tightest}/>
    }
    for index, place in rivet_places(linkage) key index {
      <circle class="rivet" cx={place.x.to_fixed(2)} cy={place.y.to_fixed(2)} r={3.6 * @size}/>
    }
  </g>
}

view Slat(strip: Strip, is_pale: Bool, is_tightest: Bool) {
  live line = path_through([strip.foot, strip.head])

  <g class="strip" class.pale={is_pale} class.tightest={is_tightest}>
    <path class="edge" d={@line}/>
    <path class="paint" d={@line}/>
  </g>
}
