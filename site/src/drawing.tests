// Helpers that read the picture back from the page, and measure it without the rules' help.
import test_tabs { BrowserTab, css }

pub data Spot { x: F64, y: F64 }
pub data Line { from: Spot, to: Spot }

pub fn Spot.distance_to(self, other: Spot) -> F64 { (other.x - @x).hypot(other.y - @y) }
pub fn Line.length(self) -> F64 { @from.distance_to(@to) }

// How far a spot is to the left of the line.
fn Line.offset_of(self, spot: Spot) -> F64 {
  ((@to.x - @from.x) * (spot.y - @from.y) - (@to.y - @from.y) * (spot.x - @from.x)) / @length()
}

pub fn Line.passes_through(self, spot: Spot) -> Bool {
  @offset_of(spot).abs() < 0.05
    and max(spot.distance_to(@from), spot.distance_to(@to)) < @length() + 0.05
}

pub fn numbers_in(tab: BrowserTab, selector: Str, attribute: Str) -> List<F64> {
  text = tab.attribute(css(selector), attribute) else panic("{selector} has no {attribute}")
  text.replace("(", " ").replace(")", " ").words().list().filter_map(word => word.to_float())
}

// Where an element has been put by its transform.
pub fn place_of(tab: BrowserTab, selector: Str) -> Spot {
  numbers = numbers_in(tab, selector, "transform")
  Spot { x: numbers[0], y: numbers[1] }
}

fn lines_in(tab: BrowserTab, selector: Str) -> List<Line> {
  numbers_in(tab, selector, "d").chunks(4).map(ends => Line {
    from: Spot { x: ends[0], y: ends[1] },
    to: Spot { x: ends[2], y: ends[3] },
  })
}

// The strips of the linkage that has this id: first the back one of each cell, and then the front.
pub fn strips(tab: BrowserTab, id: Str) -> List<Line> {
  lines_in(tab, "#{id} .back .edge") + lines_in(tab, "#{id} .front .edge")
}

// First the back strip, and then the front. Each has to be painted after its edge.
fn highlighted_strips(tab: BrowserTab, id: Str) -> List<Line> {
  expect tab.count(css("#highlight-{id} .tightest")) == 2
  [2, 4].flat_map(position => lines_in(tab, "#highlight-{id} .tightest:nth-child({position})"))
}

// First the back strip, and then the front.
pub fn picked_strips(tab: BrowserTab) -> List<Line> {
  expect tab.count(css("#stage .picked")) == 2
  [2, 4].flat_map(position => lines_in(tab, "#picked .picked:nth-child({position})"))
}

// Each rivet is a line of no length, with a round cap.
pub fn rivets(tab: BrowserTab, id: Str) -> List<Spot> {
  numbers_in(tab, "#{id} .brass", "d").chunks(3).map(dot => Spot { x: dot[0], y: dot[1] })
}

// The angle at which each cell's strips cross, in degrees, starting from the handles.
pub fn crossing_angles(lines: [Line]) -> List<F64> {
  cell_count = lines.size / 2
  List.filled_by(cell_count, cell => angle_between(lines[cell], lines[cell_count + cell]))
}

pub fn angle_between(one: Line, other: Line) -> F64 {
  dot = (one.to.x - one.from.x) * (other.to.x - other.from.x)
    + (one.to.y - one.from.y) * (other.to.y - other.from.y)
  (dot / one.length() / other.length()).acos().to_degrees()
}

// How far right of center each cell's strips cross, in notches, starting from the handles.
pub fn drawn_notches(lines: [Line]) -> List<F64> {
  cell_count = lines.size / 2
  List.filled_by(cell_count, cell => {
    (back, front) = (lines[cell], lines[cell_count + cell])
    (foot, head) = (back.offset_of(front.from), back.offset_of(front.to))
    100.0 * foot / (foot - head) - 50.0
  })
}

// Checks the brief's rules against a linkage as it's drawn.
pub fn expect_sound(tab: BrowserTab, id: Str, strip_length: F64) {
  (lines, spots) = (strips(tab, id), rivets(tab, id))
  expect lines.size >= 4 and lines.all(line => line.length().is_near(strip_length, 0.02))
  painted = [".back .even", ".back .odd", ".front .even", ".front .odd"].flat_map(
    color => lines_in(tab, "#{id} {color}")
  )
  expect painted.size == lines.size and lines.all(line => painted.has(line))
  expect spots.size == lines.size / 2 * 3 - 2
  expect spots.all(spot => lines.count(line => line.passes_through(spot)) == 2)

  [back, front] = highlighted_strips(tab, id) else panic("one cell should be highlighted")
  cell = lines.find(back) else panic("the highlight isn't on a strip")
  expect front == lines[lines.size / 2 + cell] and back.passes_through(place_of(tab, "#{id} .halo"))
  expect tab.count(css("#highlight-{id} .stopped")) == tab.count(css("#{id} .stopped"))

  // The highlight is painted over the cell's rivets, so it has to show just those again.
  expect rivets(tab, "highlight-{id}")
    == spots.filter(spot => back.passes_through(spot) or front.passes_through(spot))

  sharpest = crossing_angles(lines).min() else panic("there are no cells")
  expect sharpest > 36.8 and angle_between(back, front).is_near(sharpest, 0.05)
  if tab.count(css("#{id} .stopped")) == 1 { expect sharpest < 36.95 }
}

// The close-up's two strips: first the back one, and then the front.
pub fn close_up_strips(tab: BrowserTab) -> List<Line> {
  [2, 6].flat_map(position => lines_in(tab, ".close-up .edge:nth-child({position})"))
}

// The close-up has to name the cell that's highlighted on the stage, and draw that cell's shape.
pub fn expect_close_up_of(tab: BrowserTab, id: Str) {
  (lines, enlarged) = (strips(tab, id), close_up_strips(tab))
  cell = lines.find(highlighted_strips(tab, id)[0]) else panic("no cell is highlighted")
  expect tab.texts(css(".close-up h2")) == ["Tightest: cell {cell + 1}"]
  expect tab.texts(css("li.tightest .cell")) == ["{cell + 1}"]
  expect drawn_notches(enlarged)[0].is_near(drawn_notches(lines)[cell], 0.1)
  expect crossing_angles(enlarged)[0].is_near(crossing_angles(lines)[cell], 0.1)
  expect enlarged.all(line => line.passes_through(Spot { x: 0.0, y: 0.0 }))
  expect tab.count(css(".close-up.stopped")) == tab.count(css("#{id} .stopped"))
}

// For test/highlight.py. Names each drawing, and gives the ends of its strips in the window's
// pixels.
pub fn strips_on_screen(tab: BrowserTab) -> Text {
  linkages =
    ["legs", "frank", "fifi", "bean"].map(id => "{id} {on_screen(tab, "#stage", strips(tab, id))}")

  "{linkages.join(";")};close-up {on_screen(tab, ".close-up svg", close_up_strips(tab))}"
}

// A drawing is as large as fits its <svg>, in the middle and against the bottom, and its y points
// up.
fn on_screen(tab: BrowserTab, svg: Str, lines: [Line]) -> Text {
  [left, top, width, height] = numbers_in(tab, svg, "viewBox") else panic("{svg} has no box")
  box = tab.bounding_box(css(svg))
  scale = min(box.width / width, box.height / height)
  x = box.x + box.width / 2.0 - (left + width / 2.0) * scale
  y = box.y + box.height - (top + height) * scale
  ends = lines.flat_map(line => [line.from, line.to])
  ends.map(end => "{x + end.x * scale} {y - end.y * scale}").join(" ")
}

// The ends of a path's lines, and ten spots along each of its curves.
pub fn trace_path(path: Str) -> List<Spot> {
  var spots = List<Spot>(), command = "", numbers = List<F64>()
  for word in path.words() {
    if word.to_float() is some(value) { numbers.push(value) } else { command = word }
    from = spots.last() else Spot { x: 0.0, y: 0.0 }
    spots += match (command[..], numbers[..]) {
      ("M" | "L", [x, y]) => [Spot { x, y }]
      ("H", [x]) => [Spot { x, y: from.y }]
      ("Q", [bend_x, bend_y, x, y]) => List.filled_by(10, step => {
        share = F64(step + 1) / 10.0
        Spot { x: curve(from.x, bend_x, x, share), y: curve(from.y, bend_y, y, share) }
      })
      ("M" | "L" | "H" | "Q" | "Z", _) => continue
      else => panic("can't trace {command}")
    }

    numbers.clear()
  }

  spots
}

fn curve(from: F64, bend: F64, to: F64, share: F64) -> F64 {
  (1.0 - share) * (from + share * (2.0 * bend - from)) + share * share * to
}

// How far the sole of his shoe is above the pavement. His ankle has to be 20 mm above that.
pub fn shoe_height(tab: BrowserTab) -> F64 {
  shoe = ".walker > :nth-child(2)"
  sole = trace_path(tab.attribute(css("{shoe} .cream"), "d") else "").map(spot => spot.y).min()
  height = place_of(tab, shoe).y + (sole else panic("his shoe has no sole"))
  expect lines_in(tab, "#legs .back .edge")[0].from.y.is_near(height + 20.0, 1e-9)
  height
}

// How far his body is turned counterclockwise, in radians.
pub fn tilt_of(tab: BrowserTab) -> F64 { numbers_in(tab, "#body", "transform")[2].to_radians() }

pub fn head_of(tab: BrowserTab) -> Spot { on_body(tab, 4.0, 96.0) }
pub fn front_hand_of(tab: BrowserTab) -> Spot { on_body(tab, 72.0, 48.0) }

pub fn trail_of(tab: BrowserTab) -> List<Spot> {
  numbers_in(tab, "#trail", "d").chunks(2).map(pair => Spot { x: pair[0], y: pair[1] })
}

// Whether the camera's box has all of these spots, with so much room around each.
pub fn are_in_picture(tab: BrowserTab, spots: [Spot], room: F64 = 0.0) -> Bool {
  [left, top, width, height] = numbers_in(tab, "#stage", "viewBox") else panic("it has no box")
  spots.all(
    spot => left + room < spot.x < left + width - room
      and top + room < -spot.y < top + height - room
  )
}

// Where something is that's drawn so far ahead of his hip and above it, and turns with his body.
fn on_body(tab: BrowserTab, ahead: F64, above: F64) -> Spot {
  [x, y, degrees] = numbers_in(tab, "#body", "transform") else panic("he isn't placed")
  (cos, sin) = (degrees.to_radians().cos(), degrees.to_radians().sin())
  Spot { x: x + ahead * cos - above * sin, y: y + ahead * sin + above * cos }
}

// A leash's cords have to run from its free ends to a hand and to the dog's harness.
pub fn expect_tied(tab: BrowserTab, pup: Str) {
  ends = strips(tab, pup).flat_map(line => [line.from, line.to])
  knots = [1, 2].map(position => {
    cord = numbers_in(tab, "#{pup} .cord:nth-child({position})", "d")
      .chunks(2)
      .map(pair => Spot { x: pair[0], y: pair[1] })
    expect ends.has(cord[0]) and ends.has(cord[2])
    cord[1]
  })

  hand = if pup == "fifi" { on_body(tab, -68.0, 44.0) } else { on_body(tab, 72.0, 48.0) }
  expect knots[0].distance_to(hand) < 0.1
  expect knots[1].distance_to(place_of(tab, ".dog.{pup}")) < 0.1
}
