import ./loads { as_lists }
import ./model

test "records are linked through other records, and through other pools" {
  // 1 and 2 share a town, and 2 and 4 a category. 3 has a street of the same name in another town.
  records = model.values(["1,Elm,Bath,a", "2,Oak,Bath,b", "3,Elm,Hull,c", "4,Ash,York,b"])
  groups = find(Graph.new(model.registry_of(model.parcels, records), 1))
  expect groups.group_of == [0, 0, 1, 0]
  expect as_lists(groups.loads) == [[2, 3, 2], [1, 1, 1]]
}

test "an entry that's only needed makes no group" {
  // The office is on the first street, and no parcel is.
  records = model.values(["1,Elm,state,Ash", "2,Oak,state,Ash"])
  groups = find(Graph.new(model.registry_of([[], [0], [0, 1]], records), 2))
  expect groups.group_of == [0, 1] and as_lists(groups.loads) == [[1, 0], [1, 0]]
}
