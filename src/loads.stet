// How much of a file's room some records take.

// How many entries they need from each pool that's counted, in the graph's order.
pub type Load = [u32]

pub fn largest_count(load: Load) -> u32 {
  var largest = u32(0)
  for count in load { largest = max(largest, count) }
  largest
}

pub fn fit_together(one: Load, other: Load, limit: Int) -> Bool {
  for pool, count in one {
    if Int(count) + other[pool] > limit { return false }
  }

  true
}

// The load of each group or of each file. There may be millions, so they're stored end to end.
pub type Loads { pub readonly size: Size, pub readonly pool_count: Size, counts: List<u32> }

// Each load starts with no entries.
pub fn Loads.new(pool_count: Size, size: Size = 0) -> Loads {
  Loads { size, pool_count, counts: List.filled(size * pool_count, 0) }
}

pub fn Loads.at(self, number: Int) -> Load { @counts.chunk(number, @pool_count) }

pub fn Loads.push(edit self, load: Load) {
  require load.size == @pool_count

  @counts.extend(load)
  @size += 1
}

pub fn Loads.add_entry(edit self, number: Int, pool: Int) {
  @counts.chunk(number, @pool_count)[pool] += 1
}

pub fn Loads.add(edit self, number: Int, load: Load) {
  edit sum = @counts.chunk(number, @pool_count)
  for pool, count in load { sum[pool] += count }
}

// Adds one of these loads to another.
pub fn Loads.add_within(edit self, to: Int, from: Int) {
  for pool in 0..@pool_count {
    @counts[to * @pool_count + pool] += @counts[from * @pool_count + pool]
  }
}
