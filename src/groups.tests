import ./loads { as_lists }
import ./model

test "records are linked through other records, and through other pools" {
  // 1 and 2 share a town, and 2 and 4 a category. 3 has a street of the same name in another town.
  records = model.values(["1,Elm,Bath,a", "2,Oak,Bath,b", "3,Elm,Hull,c", "4,Ash,York,b"])
  groups = find(Graph.new(model.registry_of(model.parcels, records), 1))
  expect groups.group_of == [0, 0, 1, 0]
  expect as_lists(groups.loads) == [[2, 3, 2], [1, 1, 1]]
}

test "a full group doesn't keep the others on its streets apart" {
  // The houses are one group, which Ash fills. One comes between Elm's others, and before Oak's.
  records = model.values([
    "1,Ash,house", "2,Ash,a", "3,Ash,b", "4,Elm,c", "5,Elm,house", "6,Elm,d", "7,Oak,house",
    "8,Oak,e", "9,Oak,f",
  ])

  registry = model.registry_of([[], [], [0, 1]], records)
  graph = Graph.new(registry, 3)
  groups = find(graph).joined(registry, graph, 3)
  expect groups.group_of == [0, 0, 0, 1, 0, 1, 0, 2, 2]
  expect as_lists(groups.loads) == [[3], [2], [2]]
}

test "an address that two streets need counts once, and may keep a third out" {
  records = model.values(["1,Ash,state,Hall", "2,Elm,state,Hall", "3,Oak,state,Hall"])
  registry = model.registry_of([[], [0], [0, 1]], records)
  graph = Graph.new(registry, 3)
  groups = find(graph).joined(registry, graph, 3)
  expect groups.group_of[0] == groups.group_of[1]
  expect groups.group_of.filter_map(group => copy groups.loads.at(try group))
    == [[3, 1], [3, 1], [2, 1]]
}

test "an entry that's only needed makes no group" {
  // The office is on the first street, and no parcel is.
  records = model.values(["1,Elm,state,Ash", "2,Oak,state,Ash"])
  groups = find(Graph.new(model.registry_of([[], [0], [0, 1]], records), 2))
  expect groups.group_of == [0, 1] and as_lists(groups.loads) == [[1, 0], [1, 0]]
}
