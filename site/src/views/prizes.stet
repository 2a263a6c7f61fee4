// The things on the street that he can reach for. Each changes once he has.
import ../rules/marker { marker_for }
import ../rules/stunts { Stunt, cat_place, kite_place, moon_place }
import ../rules/viewport { Viewport }
import ../trophies
import ./svg { placement }

pub view Prizes() {
  <g class="prizes">
    <g transform={placement(cat_place)}><Cat is_petted={trophies.won.has(:cat)}/></g>
    <g transform={placement(kite_place)}><Kite is_free={trophies.won.has(:kite)}/></g>
    <g transform={placement(moon_place)}><Moon is_awake={trophies.won.has(:moon)}/></g>
  </g>
}

const prizes = [(Stunt.cat, cat_place), (Stunt.kite, kite_place), (Stunt.moon, moon_place)]

// A marker at the stage's edge for each of those that's off it, until he has reached it.
pub view Markers(viewport: Viewport) {
  <g class="markers">
    for (stunt, target) in prizes key stunt {
      if trophies.won.has(stunt) { continue }
      marker = marker_for(target, viewport) else continue
      <g
        id="to-{stunt.name}"
        transform="{placement(marker.place)} scale({marker.scale.to_fixed(3)})"
        role="img"
        aria-label="This way to the {stunt.name}"
      >
        <path
          class="pointer"
          transform="rotate({marker.angle.to_degrees().to_fixed(0)})"
          d="M 21 0 L 9.3 10.4 A 14 14 0 1 1 9.3 -10.4 Z"
        />
        match stunt {
          :cat => <g transform="scale(0.24) translate(-6 -4)"><Cat is_petted={false}/></g>
          :kite => <g transform="scale(0.26)"><KiteSail/></g>
          else => <g transform="scale(0.13)"><MoonFace is_awake={false}/></g>
        }
      </g>
    }
  </g>
}

view Cat(is_petted: Bool) {
  <path class="cat-tail" d="M 20 -30 Q 48 -32 44 -8 Q 42 6 50 10"/>
  <path class="cat" d="M -20 -35 Q -26 -2 -6 10 Q 24 6 26 -35 Z"/>
  <path class="cat" d="M -27 22 L -28 44 L -15 35 H -3 L 10 44 L 9 22 A 18 15 0 0 0 -27 22 Z"/>
  if is_petted {
    <path class="purr" d="M -21 22 q 4 5 8 0 M -5 22 q 4 5 8 0"/>
    <path class="heart" d="M -9 56 L -23 72 A 8 8 0 0 0 -9 80 A 8 8 0 0 0 5 72 Z"/>
  } else {
    for x in [-17, -1] { <circle class="glow" cx={x} cy="23" r="4.5"/> }
  }
}

view Kite(is_free: Bool) {
  <g class="kite" class.free={is_free}>
    <path class="string" d="M 0 -42 q -20 -20 -2 -38 t -8 -44"/>
    <KiteSail/>
    <path class="panel" d="M -10 -66 l -12 8 v -16 Z M -10 -66 l 12 8 v -16 Z"/>
  </g>
}

view KiteSail() {
  <path class="sail" d="M 0 44 L 30 12 L 0 -42 L -30 12 Z"/>
  <path class="panel" d="M 0 44 V -42 L -30 12 H 30 Z"/>
}

view Moon(is_awake: Bool) {
  <path class="thread" d="M 0 70 V 6000"/>
  <MoonFace is_awake={is_awake}/>
}

view MoonFace(is_awake: Bool) {
  <circle class="moon" class.awake={is_awake} r="76"/>
  <path class="crater" d="M -40 42 h 0 M 50 -28 h 0 M 22 54 h 0"/>
  if is_awake {
    <path class="face" d="M -24 16 v -10 M 24 16 v -10 M -28 -20 Q 0 -52 28 -20"/>
  } else {
    <path class="face" d="M -36 10 q 12 -12 24 0 M 12 10 q 12 -12 24 0 M -7 -28 h 14"/>
  }
}
