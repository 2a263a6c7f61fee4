// The picked cell's number, on a tag beside it. Unlike the rest of the stage it's drawn with y
// pointing down, as text has to be.
import ../rules/cross { Cross }
import ../rules/point { Point }
import ../rules/tag { tag_for, tag_radius }
import ../rules/viewport { Viewport }
import ../workshop
import ./svg { path_through, placement }

pub view NumberTag(number: Int, cross: Cross, highlights: List<Cross>, viewport: Viewport) {
  var last_spot: Int? = none
  live targets: List<Point> = workshop.errand.map(it => it.balls + it.nests) else []
  live tag = tag_for(cross, highlights, viewport, targets: @targets, last_spot: @last_spot)

  task remember_spot {
    loop {
      _ = await Window.next_frame()
      @last_spot = @tag?.spot
    }
  }

  if @tag is some(tag) {
    <g class="tag" aria-hidden="true">
      <path d={path_through([flipped(tag.string), flipped(tag.place)])}/>
      <g id="number" transform="{placement(flipped(tag.place))} scale({tag.scale.to_fixed(3)})">
        <circle r={tag_radius}/>
        <text y="6.5">{number}</text>
      </g>
    </g>
  }
}

fn flipped(point: Point) -> Point { Point { x: point.x, y: -point.y } }
