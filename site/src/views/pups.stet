// Draws the dogs. Each faces right, stands on y = 0, and has its harness at x = 0.
import ../play
import ../rules/dog { Dog }
import ../rules/linkage { Linkage }
import ../rules/tether { ring_height }
import ../steering { steer_dog }
import ./grabbable { Grabbable }
import ./lattice { Lattice }
import ./svg { path_through, placement }

const wheel_radius = 9.0

pub view Leash(leash: Linkage) {
  live feet = leash.feet()
  live heads = leash.heads()

  <path class="cord" d={path_through([@feet.left, leash.bottom_knot(), @feet.right])}/>
  <path class="cord" d={path_through([@heads.left, leash.top_knot(), @heads.right])}/>
  <Lattice linkage={leash}/>
}

pub view ToyDog(dog: Dog) {
  live axle = if dog.pup == :frank { 36.0 } else { 21.0 }
  live spin = -dog.ring.x / wheel_radius * dog.facing.sign()

  <Leadable
    dog={dog}
    class="dog {dog.pup.name}"
    class.tugging={dog.is_tugging}
    class.airborne={dog.is_airborne()}
    class.wriggling={dog.is_wriggling()}
    tabindex="0"
    role="application"
    aria-label="{dog.pup.title}. The arrow keys lead, and Escape lets go."
  >
    <g class="dangle">
      <g transform="scale({dog.facing.to_fixed(2)} 1) translate(0 {-ring_height})">
        match dog.pup {
          :frank => <Dachshund/>
          :fifi => <Poodle/>
          :bean => <Pug/>
        }
        <circle class="ring" cy="54" r="4.5"/>
        <rect class="harness" x="-5" y="22" width="10" height="29" rx="3"/>
        for wheel, x in [-@axle, @axle] key wheel {
          <g transform="translate({x} {wheel_radius}) rotate({@spin.to_degrees().to_fixed(0)})">
            <circle class="wheel" r={wheel_radius}/>
            <path class="spokes" d="M -5 0 H 5 M 0 -5 V 5"/>
          </g>
        }
      </g>
    </g>
  </Leadable>
}

// A press here takes the focus, as one on the dog does, so that the arrow keys can go on from it.
pub view DogMargin(dog: Dog) {
  <Leadable dog={dog} is_margin={true} class="margin" tabindex="-1"/>
}

view Leadable(dog: Dog, is_margin: Bool = false, children: view(), ...g) {
  <Grabbable
    piece={:dog(dog.pup)}
    is_margin={is_margin}
    class="leadable"
    ...
    transform={placement(dog.ring)}
    on.keydown={steer_dog(dog.pup, event)}
    on.blur={play.release_dog()}
  >
    // This shows when he has the keyboard's focus. In his margin, it's also what takes a press.
    <circle class="surround" cy="-18" r="52"/>
    children()
  </Grabbable>
}

view Dachshund() {
  <g transform="translate(-46 42)">
    <path class="fur tail" d="M 3 -4 Q -18 0 -20 24 Q -10 8 5 4 Z"/>
  </g>
  <path class="fur" d="M -42 30 V 10 H -30 V 30 Z M 30 30 V 10 H 42 V 30 Z"/>
  <rect class="fur" x="-50" y="23" width="102" height="27" rx="13"/>
  <path
    class="fur"
    d="M 36 48 Q 36 78 58 75 Q 66 73 70 66 L 90 61 Q 93 51 82 50 L 56 47 Q 52 42 50 40"
  />
  <path class="tongue" d="M 70 49 q 0 -11 6 -10 q 5 1 3 11 Z"/>
  <circle class="dark" cx="90" cy="59" r="3.6"/>
  <circle class="dark" cx="62" cy="65" r="1.8"/>
  <g transform="translate(47 72)">
    <path class="patch ear" d="M 0 0 Q -16 -10 -11 -30 Q 0 -36 6 -22 Q 8 -6 0 0 Z"/>
  </g>
}

view Poodle() {
  <g transform="translate(-26 44)">
    <g class="tail">
      <path d="M 0 0 L -12 18"/>
      <circle class="patch" cx="-14" cy="22" r="8"/>
    </g>
  </g>
  <path class="fur" d="M -25 30 V 10 H -17 V 30 Z M 17 30 V 10 H 25 V 30 Z"/>
  <rect class="fur" x="-28" y="28" width="50" height="19" rx="9"/>
  <circle class="patch" cx="-21" cy="38" r="13"/>
  <path class="fur" d="M 21 50 L 22 76 Q 30 90 42 80 L 60 74 Q 62 66 53 66 L 36 65 L 34 48 Z"/>
  <circle class="patch" cx="21" cy="42" r="17"/>
  <path class="tongue" d="M 44 65 q 0 -10 5 -9 q 5 1 3 10 Z"/>
  <circle class="patch" cx="29" cy="91" r="10"/>
  <circle class="dark" cx="60" cy="73" r="3"/>
  <circle class="dark" cx="38" cy="77" r="1.8"/>
  <g transform="translate(23 82)"><ellipse class="patch ear" cx="-2" cy="-11" rx="8" ry="13"/></g>
}

view Pug() {
  <g transform="translate(-29 46)">
    <path class="fur tail" d="M 0 -3 a 9 9 0 1 0 4 12 q -9 2 -6 -5 Z"/>
  </g>
  <path class="fur" d="M -27 30 V 10 H -15 V 30 Z M 15 30 V 10 H 27 V 30 Z"/>
  <rect class="fur" x="-33" y="20" width="66" height="31" rx="15"/>
  <circle class="fur" cx="33" cy="53" r="20"/>
  <path class="tongue" d="M 40 40 q 0 -11 5 -10 q 6 1 4 11 Z"/>
  <ellipse class="patch" cx="45" cy="47" rx="11" ry="9"/>
  <circle class="dark" cx="50" cy="52" r="3"/>
  <circle class="eye" cx="36" cy="59" r="5"/>
  <circle class="dark" cx="37" cy="59" r="1.8"/>
  <g transform="translate(25 71)">
    <path class="patch ear" d="M 3 1 Q -14 2 -11 -17 Q 1 -14 3 1 Z"/>
  </g>
}
