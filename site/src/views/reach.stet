// Draws the trail of his front hand, with a dot where it ends.
import ../rules/trail { Trail }
import ./svg { path_through }

pub view Reach(trail: Trail) {
  live places = trail.places()
  live line = path_through(@places)

  <g class="reach" role="img" aria-label="The trail of his front hand">
    <path class="casing" d={@line}/>
    <path id="trail" d={@line}/>
    if @places.last() is some(end) { <path class="finish" d="{path_through([end])} h 0"/> }
  </g>
}
