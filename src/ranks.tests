test "each member's position is found, on both sides of a word's edge" {
  members: List<u32> = [0, 1, 62, 63, 64, 127, 128, 640, 703]
  ranks = Ranks.of(members[each(0..members.size)..])
  for at, member in ranks.members { expect ranks.position_of(member) == at }
}
