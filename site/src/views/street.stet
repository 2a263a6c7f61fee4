// The painted backdrop. It runs far past the camera's box, since a wide or tall stage shows more.
const reach = 6000

type Width = Int where 100 <= it <= 300

data House { left: Int, width: Width, floors: u8, paint: Literal, has_gable: Bool = false }

const floor_height = 105

// This row is 2000 mm long, and is repeated along the street.
const houses = [
  House { left: -1000, width: 230, floors: 4, paint: "#e9c6c0", has_gable: true },
  House { left: -770, width: 190, floors: 2, paint: "#f3dfb4" },
  House { left: -400, width: 200, floors: 2, paint: "#d5d3e6", has_gable: true },
  House { left: 220, width: 190, floors: 2, paint: "#f3dfb4", has_gable: true },
  House { left: 410, width: 250, floors: 4, paint: "#ebc3b0" },
  House { left: 660, width: 170, floors: 3, paint: "#cfe0d6", has_gable: true },
  House { left: 830, width: 170, floors: 2, paint: "#d5d3e6" },
]

pub view Street() {
  <g class="street" aria-hidden="true">
    <Sky/>
    <path class="hill" d="M -900 0 Q -200 330 420 0 Z M -200 0 Q 380 260 1100 0 Z"/>
    <g id="row">
      for house in houses key house.left { <Facade house={house}/> }
      <Tree/>
      <Lamp/>
    </g>
    for offset in [-4000, -2000, 2000, 4000] { <use href="#row" x={offset}/> }
    <Stand/>
  </g>
}

view Sky() {
  <defs>
    <linearGradient id="air" gradientUnits="userSpaceOnUse" x1="0" y1="0" x2="0" y2="1700">
      <stop offset="0" stop-color="#fff1d6"/>
      <stop offset="0.22" stop-color="#dff0f2"/>
      <stop offset="0.52" stop-color="#a9d3ee"/>
      <stop offset="0.76" stop-color="#6f86c9"/>
      <stop offset="1" stop-color="#35366f"/>
    </linearGradient>
    <pattern id="stars" width="610" height="470" patternUnits="userSpaceOnUse">
      <path
        class="stars"
        d="M 40 60 h 0 M 190 250 h 0 M 330 90 h 0 M 470 330 h 0 M 560 170 h 0 M 90 400 h 0 M 300 430 h 0"
      />
    </pattern>
  </defs>
  <rect fill="url(#air)" x={-reach} y="-1" width={2 * reach} height={reach}/>
  <rect fill="url(#stars)" x={-reach} y="1200" width={2 * reach} height={reach}/>
  for (x, y) in [(-1250, 820), (-720, 930), (-190, 470), (330, 790), (860, 660), (1300, 960)]
      key x {
    <g transform="translate({x} {y})">
      <path class="thread" d="M -35 40 V {reach} M 45 30 V {reach}"/>
      <path
        class="cloud"
        d="M -75 0 a 24 24 0 0 0 8 46 a 42 42 0 0 0 78 14 a 32 32 0 0 0 54 -16 a 22 22 0 0 0 6 -44 Z"
      />
    </g>
  }
}

view Facade(house: House) {
  height = Int(house.floors) * floor_height + 20

  <g transform="translate({house.left} 0)">
    <rect fill={house.paint} width={house.width} height={height}/>
    if house.has_gable {
      <path
        class="roof"
        d="M -8 {height} L {house.width / 2} {height + 80} L {house.width + 8} {height} Z"
      />
    } else {
      <rect class="roof" x="-6" y={height - 14} width={house.width + 12} height="14" rx="3"/>
    }
    <path class="window" d={windows(house)}/>
    <path class="door" d="M {window_left(house, 1) - 3} 0 v 72 a 19 19 0 0 0 38 0 v -72 Z"/>
  </g>
}

fn windows(house: House) -> Text {
  var path = ""
  for floor in 0..Int(house.floors) {
    for column in 0..house.columns() {
      if floor == 0 and column == 1 { continue }  // The door is here.
      path.add("M {window_left(house, column)} {floor * floor_height + 36} h 32 v 50 h -32 Z ")
    }
  }

  path
}

fn House.columns(self) -> Int { @width / 62 }

fn window_left(house: House, column: Int) -> Int {
  require 0 <= column < 5

  house.width * (2 * column + 1) / (2 * house.columns()) - 16
}

view Tree() {
  <g transform="translate(-500 0)">
    <path class="trunk" d="M -18 0 L -10 400 H 10 L 18 0 Z"/>
    <g class="leaves">
      <circle cx="-70" cy="400" r="85"/>
      <circle cx="65" cy="395" r="80"/>
      <circle cx="-5" cy="490" r="100"/>
    </g>
    <path class="branches" d="M 0 290 V 450 M 0 340 L -55 400 M 0 370 L 50 420"/>
  </g>
}

view Lamp() {
  <g class="lamp" transform="translate(-170 0)">
    <path d="M -8 0 V 34 H -3 V 190 H -11 V 196 H 11 V 190 H 3 V 34 H 8 V 0 Z M -21 228 L 0 246 L 21 228 Z"/>
    <path class="glass" d="M -10 196 L -16 228 H 16 L 10 196 Z"/>
  </g>
}

// The pavement is the top of a wooden box, and the handles hang down in front of it.
view Stand() {
  <rect class="wood" x={-reach} y="-600" width={2 * reach} height="600"/>
  <path class="planks" d="M {-reach} -62 H {reach} M {-reach} -108 H {reach}"/>
  <rect class="curb" x={-reach} y="-16" width={2 * reach} height="16"/>
  <path class="seams" d="M {-reach} -8 H {reach}"/>
}
