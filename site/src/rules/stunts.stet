// Things to try, each of which teaches something about the linkage.
import ./point { Point }
import ./toy { Toy }
import ./walker { Landmark, Walker }

must not panic

pub table Stunt | title: Str       | hint: Str {
  airlift       | "Airlift"        | "Leave all three dogs dangling."
  cat           | "Pet the cat"    | "Overreach to the roof on the right."
  kite          | "Free the kite"  | "Lean over to the top of the tree."
  sway          | "Grand sway"     | "Loosen the rivets until he sways 40 cm."
  heels         | "Heels up"       | "Curl until his shoes leave the ground."
  moon          | "Touch the moon" | "Add cells, and go straight up."
}

pub const cat_place = Point { x: 590.0, y: 475.0 }
pub const kite_place = Point { x: -490.0, y: 640.0 }
pub const moon_place = Point { x: 110.0, y: 1430.0 }

pub fn Stunt.is_being_done(self, toy: Toy) -> Bool {
  match self {
    :airlift => toy.dogs.all(dog => dog.is_airborne() and dog.leash.opening.is_stopped)
    :cat => comes_within(toy.walker, 50.0, cat_place)
    :kite => comes_within(toy.walker, 55.0, kite_place)
    :sway => toy.swayed_by() >= 400.0
    :heels => toy.walker.lift >= 20.0
    :moon => comes_within(toy.walker, 105.0, moon_place)
  }
}

fn comes_within(walker: Walker, distance: F64, place: Point) -> Bool {
  Landmark.all.any(landmark => walker.place_of(landmark).distance_to(place) <= distance)
}
