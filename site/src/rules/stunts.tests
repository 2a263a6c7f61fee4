import ./design { Design }
import ./toy { Controls }

// The stunts that are done at some moment while he shoots up and stays there.
fn stunts_done(design: Design) -> List<Stunt> {
  var toy = Toy(design), done = Set<Stunt>()
  for _ in 0..300 {
    toy.advance(design, Controls { handles: 1.0 }, 0.02)
    for stunt in Stunt.all {
      if stunt.is_being_done(toy) { done.add(stunt) }
    }
  }

  Stunt.all.filter(stunt => done.has(stunt))
}

test "the toy as it comes does no stunt" { expect stunts_done(Design {}) == [] }

test "each stunt can be done by following its hint" {
  expect stunts_done(Design { legs: [0, 0, 0, 0, 0, 0, 0, 0] }) == [Stunt.airlift]
  expect stunts_done(Design { legs: [10, 0, 0, 0, 0, 0, -3] }) == [Stunt.cat]
  expect stunts_done(Design { legs: [-7, 0, 0, 0, 0, 0, 0] }).has(:kite)
  expect stunts_done(Design { legs: [0, 0, 0, 0, 0, 0, 0, 0], play: 15 }).has(:sway)
  expect stunts_done(Design { legs: [5, 5, 5, 5, 5, 5] }) == [Stunt.heels]
  expect stunts_done(Design { legs: [0, 0, 0, 0, 0, 0, 0, 0, 0, 0, 0, 0, 0], play: 0 })
    == [Stunt.airlift, Stunt.moon]
}

test "a bow on short, straight legs leaves his shoes on the ground" {
  design = Design { legs: [0, 0, 0] }
  var toy = Toy(design)
  for _ in 0..50 {
    toy.advance(design, Controls { is_bowing: true }, 0.02)
    expect not Stunt.heels.is_being_done(toy) and toy.walker.lift == 0.0
  }
}
