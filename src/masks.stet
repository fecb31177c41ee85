// Sets of up to 64 things, each held in one word. Thing i is bit i.

pub const capacity = 64

pub type Mask = u64
pub type Index = u8 where it < capacity
pub type Count = Int where 0 <= it <= capacity

pub inline fn has(mask: Mask, index: Int) -> Bool {
  0 <= index < capacity and (mask >> index) & 1 == 1
}

pub inline fn only(index: Index) -> Mask { u64(1) << index }

pub inline fn without(mask: Mask, index: Index) -> Mask {
  claim every other in 0..64 { has(result, other) == (has(mask, other) and other != index) } by bits

  mask & ~only(index)
}

// Returns the set of the first `count` things.
pub inline fn first(count: Count) -> Mask {
  claim every index in 0..64 { has(result, index) == (index < count) } by bits

  // A shift by 64 isn't allowed, so the full word is a case of its own.
  if count == capacity { u64.max_value() } else { (u64(1) << count) - 1 }
}

// Returns the set of the things after `index`.
pub inline fn after(index: Index) -> Mask { ~u64(1) <<% index }

// Removes a set's lowest member, and returns it.
pub inline fn pop(edit mask: Mask) -> Index {
  require mask != 0

  lowest = Index(mask.trailing_zeros())
  mask &= mask - 1
  lowest
}

// Lists a set's members, lowest first.
pub inline fn members(mask: Mask) -> Members { Members { remaining: mask } }

pub type Members { remaining: Mask }

pub Members is Iterator {
  inline fn next(edit self) -> Index? {
    if @remaining == 0 { none } else { pop(edit @remaining) }
  }
}

// Returns the union of the rows that `chosen` picks out.
pub inline fn union_of(rows: [Mask; capacity], chosen: Mask) -> Mask {
  var union: Mask = 0
  for index in members(chosen) { union |= rows[index] }
  union
}

pub proof fn removing_leaves_one_fewer(mask: Mask, index: Index) {
  require has(mask, index)
  claim without(mask, index).count_ones() == mask.count_ones() - 1 by bits
}
