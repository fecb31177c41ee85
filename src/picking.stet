// For the proofs about text: what a loop over a set's members writes, given a text for each.
import ./masks { Index, Mask, has, is_within, lowest, only, without }

// Joins the texts that the mask picks out, lowest first.
pub spec fn picked(texts: [List<u8>], mask: Mask) -> [u8] {
  opaque

  claim if mask == 0 { result == [] }
  decreases mask.count_ones()

  if mask == 0 { return [] }
  proof masks.removing_leaves_one_fewer(mask, lowest(mask))
  text_at(texts, lowest(mask)) + picked(texts, without(mask, lowest(mask)))
}

pub spec fn text_at(texts: [List<u8>], index: Int) -> [u8] {
  if 0 <= index < texts.size { texts[index] } else { [] }
}

// The whole is the low part's members, which are all below `cut`, and the high part's, which
// aren't.
pub spec fn is_split(whole: Mask, low: Mask, cut: Int, high: Mask) -> Bool {
  every index in 0..64 {
    has(low, index) == (has(whole, index) and index < cut)
      and has(high, index) == (has(whole, index) and index >= cut)
  }
}

pub proof fn in_two_parts(texts: [List<u8>], whole: Mask, low: Mask, cut: Int, high: Mask) {
  require is_split(whole, low, cut, high)
  claim picked(texts, whole) == picked(texts, low) + picked(texts, high)
  decreases low.count_ones()

  if low == 0 {
    masks.same_members(whole, high)
  } else {
    index = lowest(low)
    prove lowest(whole) == index
    masks.removing_leaves_one_fewer(low, index)
    in_two_parts(texts, without(whole, index), without(low, index), cut, high)
  }
}

pub proof fn one_more(texts: [List<u8>], done: Mask, index: Index) {
  require is_within(done, masks.first(index))
  claim picked(texts, done | only(index)) == picked(texts, done) + text_at(texts, index)

  in_two_parts(texts, done | only(index), done, index, only(index))
  masks.same_members(without(only(index), index), 0)
}

pub proof fn from_like_texts(a: [List<u8>], b: [List<u8>], mask: Mask) {
  require every index in 0..64 {
    if has(mask, index) { text_at(a, index) == text_at(b, index) }
  }

  claim picked(a, mask) == picked(b, mask)
  decreases mask.count_ones()

  if mask != 0 { from_like_texts(a, b, without(mask, lowest(mask))) }
}
