import ./graph { Graph }
import ./groups { find }
import ./loads { as_lists }
import ./model

test "a full group doesn't keep the others on its streets apart" {
  // The houses are one group, which Ash fills. One comes between Elm's others, and before Oak's.
  records = model.values([
    "1,Ash,house", "2,Ash,a", "3,Ash,b", "4,Elm,c", "5,Elm,house", "6,Elm,d", "7,Oak,house",
    "8,Oak,e", "9,Oak,f",
  ])

  registry = model.registry_of([[], [], [0, 1]], records)
  groups = join(find(Graph.new(registry, 3)), registry, 3).into_groups(3)
  expect groups.group_of == [0, 0, 0, 1, 0, 1, 0, 2, 2]
  expect as_lists(groups.loads) == [[3], [2], [2]]
}

test "there's a stage for each round that joins anything" {
  // The descriptions overflow. Then the streets have their turn, and then the towns.
  records = model.values(["1,Elm,Bath,a", "2,Oak,Bath,b", "3,Elm,Bath,c", "4,Ash,York,d"])
  registry = model.registry_of(model.parcels, records)
  expect join(find(Graph.new(registry, 3)), registry, 3).into_stages()
    == [[0, 1, 2, 3], [0, 1, 0, 3], [0, 0, 0, 3]]
}
