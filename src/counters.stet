// 64 counters that are stored sideways, so that a few operations add one to any set of them.
import ./masks { Mask, has, is_within }

// This is enough to count the 635,376 ways to choose four of 64 people.
const plane_count = 20

// Plane k has bit k of every counter.
pub type Counters { planes: [Mask; plane_count] }

pub spec fn Counters.of(self, index: Int) -> Int { count_from(@planes, 0, index) }

pub fn Counters.new() -> Counters {
  claim every index in 0..64 { result.of(index) == 0 }

  Counters { planes: [0; plane_count] }
}

pub inline fn Counters.increment(edit self, chosen: Mask) {
  claim every index in 0..64 { @of(index) == (old self).of(index) + Int(has(chosen, index)) }

  var carry = chosen, plane = 0
  while carry != 0 {
    invariant every index in 0..64 {
      @of(index) + worth(carry, plane, index) == (old self).of(index) + Int(has(chosen, index))
    }

    spec before = @planes
    spec added = carry
    (@planes[plane], carry) = (@planes[plane] ^ carry, @planes[plane] & carry)
    prove every index in 0..64 {
      @of(index) + worth(carry, plane + 1, index)
        == count_from(before, 0, index) + worth(added, plane, index)
    } by {
      changing_one_plane(before, @planes, plane, 0, index)
    }

    plane += 1
  }
}

// Returns the highest count among some of the counters, and which of them have it.
pub fn Counters.highest(self, among: Mask) -> (Int, Mask) {
  claim if among == 0 { result.0 == 0 } else { result.1 != 0 }
  claim every index in 0..64 {
    has(result.1, index) == (has(among, index) and @of(index) == result.0)
      and (not has(among, index) or @of(index) <= result.0)
  }

  var count = 0, leaders = among
  for plane, bits in reverse @planes {
    invariant is_within(leaders, among) and if among == 0 { count == 0 } else { leaders != 0 }
    invariant every index in 0..64 {
      if has(leaders, index) {
        count_from(@planes, plane, index) == count
      } else {
        not has(among, index) or count_from(@planes, plane, index) + (1 << plane) <= count
      }
    }

    if leaders & bits == 0 { continue }
    leaders &= bits
    count += 1 << plane
  }

  (count, leaders)
}

// What a counter's bit in one plane adds to it.
spec fn worth(bits: Mask, plane: Int, index: Int) -> Int {
  if 0 <= plane <= plane_count and has(bits, index) { 1 << plane } else { 0 }
}

// A counter's value, without its bits below one plane.
spec fn count_from(planes: [Mask; plane_count], plane: Int, index: Int) -> Int {
  decreases plane_count - plane

  if not 0 <= plane < plane_count { return 0 }
  worth(planes[plane], plane, index) + count_from(planes, plane + 1, index)
}

proof fn changing_one_plane(
  before: [Mask; plane_count],
  after: [Mask; plane_count],
  changed: Int,
  plane: Int,
  index: Int,
) {
  require 0 <= changed < plane_count, 0 <= plane <= plane_count
  require every other in 0..plane_count { other == changed or after[other] == before[other] }
  claim count_from(after, plane, index) - count_from(before, plane, index)
    == if plane <= changed {
      worth(after[changed], changed, index) - worth(before[changed], changed, index)
    } else {
      0
    }

  decreases plane_count - plane

  if plane < plane_count { changing_one_plane(before, after, changed, plane + 1, index) }
}
