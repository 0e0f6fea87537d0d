// Finds a number's position in an ascending list, by counting bits.
//
// A table of positions would be as long as the merged pool, and each output file would need its
// own.
part proofs/ranks

import ./translation { ascends }

pub type Ranks {
  pub readonly members: List<u32> = [],
  words: List<u64> = [],    // a bit for each member
  before: List<Size> = [],  // For each word that has a member, how many the earlier words have.
}
  claim every at, member in @members { rank(@words, @before, member) == at }

spec fn rank(words: [u64], before: [Size], member: u32) -> Int {
  if member / 64 >= min(words.size, before.size) { return -1 }
  before[member / 64] + bits_below(words[member / 64], member % 64)
}

spec fn bits_below(word: u64, bit: Int) -> Int {
  opaque
  if 0 <= bit < 64 { (word & ((u64(1) << bit) - 1)).count_ones() } else { 0 }
}

inline fn with_bit(word: u64, bit: Int) -> u64 { word | (u64(1) << bit) }

pub fn Ranks.of(take members: List<u32>) -> Ranks {
  proved require ascends(members)
  claim result.members == old members

  size = Int(members.last() else 0) / 64 + 1
  var words = List.filled(size, u64(0)), before = List.filled(size, Size(0))
  for at, member in members {
    // The last member so far is the highest bit that's set.
    spec last = Int(members.get(at - 1) else 0)

    // Each member so far has its rank.
    invariant every done in 0..at { rank(words, before, members[done]) == done }
    invariant every word in 0..size {
      if at == 0 or word > last / 64 { words[word] == 0 }
    }

    word = member / 64
    proof {
      if at > 0 and last / 64 == word {
        next_bit(words[word], at - before[word], last % 64, member % 64)
      } else {
        first_bit(member % 64)
      }
    }

    if words[word] == 0 { before[word] = at }
    words[word] = with_bit(words[word], member % 64)
  }

  Ranks { members, words, before }
}

pub inline fn Ranks.position_of(self, member: u32) -> u32 {
  proved require @members.has(member)
  claim result < @members.size and @members[result] == member

  lower_bits = @words[member / 64] & ((u64(1) << (member % 64)) - 1)
  prove lower_bits.count_ones() == bits_below(@words[member / 64], member % 64)
  u32(@before[member / 64] + lower_bits.count_ones())
}
