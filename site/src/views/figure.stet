// Draws the walker. Like the rest of the stage, he's drawn with y pointing up.
import ../rules/point { Point }
import ../rules/walker { Walker }
import ./lattice { Lattice }
import ./svg { path_through, placement }

pub view Figure(walker: Walker) {
  live feet = walker.legs.feet()
  live heads = walker.legs.heads()
  live shorts = path_through([@heads.left, walker.hip, @heads.right])

  <g class="walker" class.startled={walker.legs.opening.is_stopped}>
    <g id="legs"><Lattice linkage={walker.legs}/></g>
    <Shoe ankle={@feet.left} facing={-1}/>
    <Shoe ankle={@feet.right} facing={1}/>
    <path class="shorts outline" d={@shorts}/>
    <path class="shorts" d={@shorts}/>
    <g id="body" transform={placement(walker.hip, walker.tilt)}>
      <Arms/>
      <Coat/>
      <Head/>
    </g>
  </g>
}

view Shoe(ankle: Point, facing: Int) {
  <g transform="{placement(ankle)} scale({facing} 1)">
    <path class="leather" d="M -11 6 H 9 Q 10 -4 22 -5 Q 40 -6 40 -19 H -12 Z"/>
    <path class="cream" d="M -12 -15 H 39.5 L 40 -20 H -12 Z"/>
  </g>
}

view Arms() {
  arms = "M -18 56 Q -42 32 -64 43 M 18 56 Q 44 34 68 47"

  <path class="sleeve outline" d={arms}/>
  <path class="sleeve" d={arms}/>
  <circle class="cream" cx="-68" cy="44" r="9"/>
  <circle class="cream" cx="72" cy="48" r="9"/>
}

view Coat() {
  <path class="coat" d="M -31 -6 Q 0 -16 31 -6 Q 38 34 22 64 Q 0 76 -22 64 Q -38 34 -31 -6 Z"/>
  <path class="line" d="M 7 60 Q 11 26 7 -10 M -22 14 H -8"/>
  for height in [8, 24, 40] { <circle class="button" cx="17" cy={height} r="3"/> }
  <path class="scarf tail" d="M -14 72 Q -34 66 -52 78 L -46 68 L -55 60 Q -32 54 -14 64 Z"/>
  <rect class="scarf" x="-21" y="61" width="46" height="14" rx="7"/>
}

view Head() {
  <circle class="skin" cx="4" cy="96" r="26"/>
  <circle class="skin" cx="-20" cy="96" r="6"/>
  <circle class="cheek" cx="-4" cy="90" r="6"/>
  for x in [5, 21] {
    <ellipse class="eye" cx={x} cy="103" rx="5" ry="6"/>
    <circle class="pupil" cx={x + 1} cy="102.5" r="2.4"/>
  }
  <ellipse class="mouth" cx="14" cy="79" rx="4" ry="4.5"/>
  <path
    class="whiskers"
    d="M 15 91 Q 4 93 -1 85 Q -5 82 -8 87 Q -5 76 15 84 Q 36 76 39 88 Q 35 83 31 86 Q 26 93 15 91 Z"
  />
  <ellipse class="nose" cx="17" cy="94" rx="7" ry="5.5"/>
  <g class="hat">
    <path class="felt" d="M -19 116 L -22 153 Q 2 159 26 153 L 24 116 Z"/>
    <path class="band" d="M -19 118 L -19.8 129 H 24.6 L 24 118 Z"/>
    <rect class="felt" x="-31" y="112" width="68" height="7" rx="3.5"/>
  </g>
}
