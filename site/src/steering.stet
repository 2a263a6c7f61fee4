// Leading a dog from the keyboard.
import ./play
import ./rules/design { Pup }
import ./rules/point { Point }
import ./workshop

const millimeters_per_key = 40.0

// The arrow keys lead a dog from where he is, and he's held there until Escape.
pub fn steer_dog(pup: Pup, event: KeyEvent) {
  if event.key == "Escape" { play.release_dog() }
  if event.alt or event.ctrl or event.meta { return }
  way = match event.key {
    "ArrowLeft" => Point { x: -1.0 }
    "ArrowRight" => Point { x: 1.0 }
    "ArrowUp" => Point { y: 1.0 }
    "ArrowDown" => Point { y: -1.0 }
    else => return
  }

  event.prevent_default()
  workshop.select(:leash(pup))
  play.lead_dog(pup, play.toy.dogs[Int(pup)].ring + way * millimeters_per_key)
}
