// What setting a bit above all the others does to the counts of a word.
part of ranks

// Whether the word has `count` bits set, and none of them is above `bit`.
spec fn holds(word: u64, count: Int, bit: Int) -> Bool {
  opaque
  0 <= bit < 64 and word >> bit == 1 and word.count_ones() == count
}

proof fn first_bit(bit: Int) {
  require 0 <= bit < 64
  claim holds(with_bit(0, bit), 1, bit) and bits_below(with_bit(0, bit), bit) == 0
}

proof fn next_bit(word: u64, count: Int, last: Int, bit: Int) {
  require holds(word, count, last), 0 <= last < bit < 64
  claim word != 0 and holds(with_bit(word, bit), count + 1, bit)
  claim bits_below(with_bit(word, bit), bit) == count
  claim every lower in 0..bit {
    bits_below(with_bit(word, bit), lower) == bits_below(word, lower)
  }

  prove word >> last == 1 and word.count_ones() == count
  prove word >> bit == 0 by bits
  prove with_bit(word, bit).count_ones() == word.count_ones() + 1 by bits
  prove with_bit(word, bit) & ((u64(1) << bit) - 1) == word by bits
  prove every lower in 0..bit {
    bits_below(with_bit(word, bit), lower) == bits_below(word, lower)
  } by {
    prove with_bit(word, bit) & ((u64(1) << lower) - 1) == word & ((u64(1) << lower) - 1) by bits
  }
}
