// The points that the camera keeps in view, which are the toy's and any other sights.
import ./camera { Camera }
import ./dog { Dog }
import ./linkage { Linkage }
import ./point { Point }
import ./walker { Landmark, Walker }

must not panic

pub fn outline(walker: Walker, dogs: [Dog], sights: [Point] = []) -> List<Point> {
  walker.outline() + dogs.flat_map(outline_of_dog) + sights
}

fn outline_of_dog(dog: Dog) -> List<Point> { dog.leash.strip_ends() + [dog.ring] }

// Whether the picture has both ends of every strip, all of his landmarks, and each dog's harness.
pub spec fn are_all_in_view(walker: Walker, dogs: [Dog], camera: Camera) -> Bool {
  are_in_view(walker.legs, camera)
    and (every landmark: Landmark { camera.shows(walker.place_of(landmark)) })
    and every dog in dogs { camera.shows(dog.ring) and are_in_view(dog.leash, camera) }
}

spec fn are_in_view(linkage: Linkage, camera: Camera) -> Bool {
  every cell in linkage.cells {
    camera.shows(cell.from_left.foot)
      and camera.shows(cell.from_left.head)
      and camera.shows(cell.from_right.foot)
      and camera.shows(cell.from_right.head)
  }
}

pub proof fn outline_has_everything(walker: Walker, dogs: [Dog], sights: [Point], camera: Camera) {
  require shows_all(outline(walker, dogs, sights), camera)

  claim are_all_in_view(walker, dogs, camera) and shows_all(sights, camera)

  spec landmarks = Landmark.all.map(landmark => walker.place_of(landmark))
  shows_both(walker.outline() + dogs.flat_map(outline_of_dog), sights, camera)
  shows_both(walker.outline(), dogs.flat_map(outline_of_dog), camera)
  shows_both(walker.legs.strip_ends(), landmarks, camera)
  shows_strips(walker.legs, camera)
  prove every landmark: Landmark { camera.shows(landmarks[Int(landmark)]) }
  shows_dogs(dogs, camera)
}

proof fn shows_dogs(dogs: [Dog], camera: Camera) {
  require shows_all(dogs.flat_map(outline_of_dog), camera)

  claim every dog in dogs { camera.shows(dog.ring) and are_in_view(dog.leash, camera) }

  if dogs.size > 0 {
    shows_both(outline_of_dog(dogs[0]), dogs[1..].flat_map(outline_of_dog), camera)
    shows_both(dogs[0].leash.strip_ends(), [dogs[0].ring], camera)
    shows_dogs(dogs[1..], camera)
  }
}

proof fn shows_strips(linkage: Linkage, camera: Camera) {
  require shows_all(linkage.strip_ends(), camera)

  claim are_in_view(linkage, camera)
}

proof fn shows_both(first: [Point], second: [Point], camera: Camera) {
  require shows_all(first + second, camera)

  claim shows_all(first, camera) and shows_all(second, camera)
}

pub spec fn shows_all(points: [Point], camera: Camera) -> Bool {
  every point in points { camera.shows(point) }
}
