pub fn as_lists(loads: Loads) -> List<List<u32>> {
  List.filled_by(loads.size, number => copy loads.at(number))
}

test "adding to one load leaves the others as they were" {
  var loads = Loads.new(pool_count: 2, size: 2)
  loads.push([3, 4])
  loads.add_entry(0, 1)
  loads.add(1, [5, 6])
  loads.add_within(to: 1, from: 2)
  expect as_lists(loads) == [[0, 1], [8, 10], [3, 4]]
}

test "loads fit together only if each pool does" {
  expect fit_together([1, 3], [3, 1], 4)
  expect not fit_together([1, 3], [1, 2], 4)
  expect not fit_together([u32.max_value()], [1], 4)
}

test "loads that count no pool take no room" {
  loads = Loads.new(pool_count: 0, size: 2)
  expect as_lists(loads) == [[], []]
  expect fit_together(loads.at(0), loads.at(1), 1) and largest_count(loads.at(0)) == 0
}
