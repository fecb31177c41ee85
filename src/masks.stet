// Sets of up to 64 things, each held in one word. Thing i is bit i.

pub const capacity = 64

pub type Mask = u64
pub type Index = u8 where it < capacity
pub type Count = Int where 0 <= it <= capacity

pub inline fn has(mask: Mask, index: Int) -> Bool {
  0 <= index < capacity and (mask >> index) & 1 == 1
}

pub inline fn only(index: Index) -> Mask {
  claim every other in 0..64 { has(result, other) == (other == index) } by bits

  u64(1) << index
}

pub inline fn without(mask: Mask, index: Index) -> Mask {
  claim every other in 0..64 { has(result, other) == (has(mask, other) and other != index) } by bits

  mask & ~only(index)
}

// Returns the set of the first `count` things.
pub inline fn first(count: Count) -> Mask {
  claim every index in 0..64 { has(result, index) == (index < count) } by bits

  // A shift by 64 isn't allowed, so the full word is a case of its own.
  if count == capacity { u64.max_value() } else { (u64(1) << count) - 1 }
}

// Returns the set of the things after `index`.
pub inline fn after(index: Index) -> Mask {
  claim every other in 0..64 { has(result, other) == (other > index) } by bits

  ~u64(1) <<% index
}

// Removes a set's lowest member, and returns it.
pub inline fn pop(edit mask: Mask) -> Index {
  require mask != 0
  claim result == lowest(old mask)

  claim mask == without(old mask, result) by bits

  index = Index(mask.trailing_zeros())
  mask &= mask - 1
  index
}

// Lists a set's members, lowest first.
pub inline fn members(mask: Mask) -> Members { Members { remaining: mask } }

pub type Members { pub readonly remaining: Mask }

pub Members is Iterator {
  inline fn next(edit self) -> Index? {
    if @remaining == 0 { none } else { pop(edit @remaining) }
  }
}

// Returns the union of the rows that `chosen` picks out.
pub inline fn union_of(rows: [Mask; capacity], chosen: Mask) -> Mask {
  claim every bit in 0..64 {
    has(result, bit) == any row in 0..64 { has(chosen, row) and has(rows[row], bit) }
  }

  var union: Mask = 0
  for index in members(chosen) {
    invariant is_within(_rest.remaining, chosen)
    invariant every bit in 0..64 {
      has(union, bit) == any row in 0..64 {
        has(chosen, row) and not has(_rest.remaining, row) and has(rows[row], bit)
      }
    }

    union |= rows[index]
  }

  union
}

// Words and facts for the proofs.

pub spec fn is_within(part: Mask, whole: Mask) -> Bool {
  every index in 0..64 {
    if has(part, index) { has(whole, index) }
  }
}

// The part has the whole's highest members, as what's left of a loop over them does.
pub spec fn is_tail(part: Mask, whole: Mask) -> Bool {
  is_within(part, whole) and every a in 0..64 {
    every b in a..64 {
      if has(part, a) and has(whole, b) { has(part, b) }
    }
  }
}

// A loop over the whole has been through `done`, and has `left` to go.
pub spec fn is_partway(whole: Mask, done: Mask, left: Mask) -> Bool {
  (every index in 0..64 { has(whole, index) == (has(done, index) or has(left, index)) })
    and is_below(done, left)
}

pub spec fn is_below(low: Mask, high: Mask) -> Bool {
  every a in 0..64 {
    every b in 0..64 {
      if has(low, a) and has(high, b) { a < b }
    }
  }
}

pub spec fn lowest(mask: Mask) -> Index {
  opaque

  require mask != 0
  claim has(mask, result) by bits
  claim every index in 0..64 {
    if has(mask, index) { result <= index }
  } by bits

  Index(mask.trailing_zeros())
}

// Returns the set of the things that pass a test.
pub spec fn set_of(passes: fn(Int) -> Bool) -> Mask {
  opaque

  claim every index in 0..64 { has(result, index) == passes(index) }

  var set: Mask = 0
  for index in 0..capacity {
    invariant every other in 0..64 { has(set, other) == (other < index and passes(other)) }

    if passes(index) { set |= only(Index(index)) }
  }

  set
}

pub proof fn same_members(a: Mask, b: Mask) {
  require every index in 0..64 { has(a, index) == has(b, index) }
  claim a == b
}

pub proof fn empty_has_none(mask: Mask) { claim (mask.count_ones() == 0) == (mask == 0) by bits }

// A set's size is the sum of its two parts' sizes.
pub proof fn parts_add_up(whole: Mask, a: Mask, b: Mask) {
  require every index in 0..64 {
    has(whole, index) == (has(a, index) or has(b, index)) and not (has(a, index) and has(b, index))
  }

  claim whole.count_ones() == a.count_ones() + b.count_ones()
  decreases a.count_ones()

  if a == 0 {
    same_members(whole, b)
  } else {
    index = lowest(a)
    removing_leaves_one_fewer(a, index)
    removing_leaves_one_fewer(whole, index)
    parts_add_up(without(whole, index), without(a, index), b)
  }
}

pub proof fn a_part_is_no_larger(part: Mask, whole: Mask) {
  require is_within(part, whole)
  claim part.count_ones() <= whole.count_ones()
  claim if part.count_ones() == whole.count_ones() { part == whole }

  parts_add_up(whole, part, whole & ~part)
}

pub proof fn adding_makes_one_more(mask: Mask, index: Index) {
  require not has(mask, index)
  claim (mask | only(index)).count_ones() == mask.count_ones() + 1
}

pub proof fn removing_leaves_one_fewer(mask: Mask, index: Index) {
  require has(mask, index)
  claim without(mask, index).count_ones() == mask.count_ones() - 1 by bits
}
