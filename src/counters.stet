// 64 counters that are stored sideways, so that a few operations add one to any set of them.
import ./masks { Mask }

// This is enough to count the 635,376 ways to choose four of 64 people.
const plane_count = 20

// Plane k has bit k of every counter.
pub type Counters { planes: [Mask; plane_count] }

pub fn Counters.new() -> Counters { Counters { planes: [0; plane_count] } }

pub inline fn Counters.increment(edit self, chosen: Mask) {
  var carry = chosen, plane = 0
  while carry != 0 {
    (@planes[plane], carry) = (@planes[plane] ^ carry, @planes[plane] & carry)
    plane += 1
  }
}

// Returns the highest count among some of the counters, and which of them have it.
pub fn Counters.highest(self, among: Mask) -> (Int, Mask) {
  var count = 0, leaders = among
  for plane, bits in reverse @planes {
    if leaders & bits == 0 { continue }
    leaders &= bits
    count |= 1 << plane
  }

  (count, leaders)
}
