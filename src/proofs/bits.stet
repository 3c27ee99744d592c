// General facts about the bits and bytes of a word. None of them is about a board or a site.
part of search

proof fn same_bits(a: u64, b: u64) {
  require every k in 0..64 { has_bit(a, k) == has_bit(b, k) }
  claim a == b
}

proof fn is_subset(part: u64, whole: u64) {
  require every k in 0..64 {
    if has_bit(part, k) { has_bit(whole, k) }
  }

  claim part & ~whole == 0
}

proof fn combines(a: u64, b: u64, k: Int) {
  claim has_bit(a | b, k) == (has_bit(a, k) or has_bit(b, k))
  claim has_bit(a & b, k) == (has_bit(a, k) and has_bit(b, k))
  claim has_bit(a & ~b, k) == (has_bit(a, k) and not has_bit(b, k))
}

proof fn finds_first_bit(set: u64) {
  claim if set != 0 { has_bit(set, set.trailing_zeros()) }
  claim every k in 0..64 {
    if has_bit(set, k) { set != 0 and set.trailing_zeros() <= k }
  }
}

proof fn shifts_up(set: u64, count: Int, k: Int) {
  require 0 <= count < 64
  claim if 0 <= k < 64 { has_bit(set <<% count, k) == has_bit(set, k - count) }
}

proof fn shifts_down(set: u64, count: Int, k: Int) {
  require 0 <= count < 64
  claim if 0 <= k < 64 { has_bit(set >> count, k) == has_bit(set, k + count) }
}

// A set that gains a bit has more ones.
proof fn counts_more(set: u64, more: u64, bit: Int, n: Int) {
  require 0 <= n <= 64, has_bit(more, bit), not has_bit(set, bit)
  claim count_ones(set | more, n) >= count_ones(set, n) + if bit < n { 1 } else { 0 }

  if n > 0 {
    counts_more(set, more, bit, n - 1)
    combines(set, more, n - 1)
  }
}

spec fn shape_of(set: Squares) -> Squares {
  if set == 0 { 0 } else { set >> set.trailing_zeros() }
}

// The second set is the first with every bit moved by this offset, and none lost.
spec fn is_offset(from: Squares, offset: Int, to: Squares) -> Bool {
  (every k in 0..64 {
    if has_bit(from, k) { has_bit(to, k + offset) }
  })
    and every k in 0..64 {
      if has_bit(to, k) { has_bit(from, k - offset) }
    }
}

proof fn keeps_shape(from: Squares, offset: Int, to: Squares) {
  require from != 0, is_offset(from, offset, to)
  claim to != 0 and to.trailing_zeros() == from.trailing_zeros() + offset
  claim shape_of(from) <<% to.trailing_zeros() == to and shape_of(to) == shape_of(from)

  finds_first_bit(from)
  same_bits(shape_of(from) <<% to.trailing_zeros(), to)

  same_bits(shape_of(to), shape_of(from))
}

spec fn byte_at(word: u64, index: Int) -> Int {
  if 0 <= index < 8 { Int((word >> (8 * index)) & 0xff) } else { 0 }
}

spec fn with_byte(word: u64, index: Int, byte: Int) -> u64 {
  claim if 0 <= byte < 256 {
    every i in 0..8 {
      byte_at(result, i) == if i == index { byte } else { byte_at(word, i) }
    }
  }

  if not (0 <= index < 8 and 0 <= byte < 256) { return word }
  (word & ~(u64(0xff) <<% (8 * index))) | (u64(byte) <<% (8 * index))
}

proof fn same_bytes(a: u64, b: u64) {
  require every i in 0..8 { byte_at(a, i) == byte_at(b, i) }
  claim a == b
}
