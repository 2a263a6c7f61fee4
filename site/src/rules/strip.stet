import ./point { Point }

// In millimeters.
pub type Length = F64 where 10.0 <= it <= 100.0

// A straight strip, with a hole at each end and a slot near its middle. Each field is the place
// where a rivet goes through, or could.
pub data Strip { foot: Point, middle: Point, head: Point }

pub fn Strip.run(self) -> Point { @head - @foot }

pub fn Strip.moved(self, offset: Point) -> Strip {
  Strip { foot: @foot + offset, middle: @middle + offset, head: @head + offset }
}

pub spec fn Strip.is_within(self, reach: F64) -> Bool {
  @foot.is_within(reach) and @middle.is_within(reach) and @head.is_within(reach)
}

// Whether the middle rivet is on the line from the foot to the head, and this share of the way.
pub spec fn Strip.has_rivet_at(self, share: F64, slack: F64) -> Bool {
  (@middle - @foot).is_near(@run() * share, slack / 10.0)
}

pub proof fn moving_keeps_rivet(strip: Strip, offset: Point, share: F64) {
  require strip.is_within(1.1e4), offset.is_within(1e5), 0.3 <= share <= 0.7
  require strip.has_rivet_at(share, 9e-7)

  claim strip.moved(offset).has_rivet_at(share, 1e-6)
}

pub proof fn stays_near_foot(strip: Strip, share: F64, length: Length, reach: Int) {
  require strip.run().has_length(length, 9e-7), 0.3 <= share <= 0.7, strip.has_rivet_at(share, 9e-7)
  require 0 <= reach <= 11000, strip.foot.is_within(F64(reach))

  claim strip.is_within(F64(reach + 102))

  prove strip.run().is_within(101.0)
  prove (strip.middle - strip.foot).is_within(101.0)
}
