import random
import ./model
import ./tables { Registry }

fn joined_groups(registry: Registry, graph: Graph, limit: Int) -> Joined {
  joining.join(groups.find(graph), registry, limit)
}

test "an address that two streets need counts once, and may keep a third out" {
  records = model.values(["1,Ash,state,Hall", "2,Elm,state,Hall", "3,Oak,state,Hall"])
  registry = model.registry_of([[], [0], [0, 1]], records)
  graph = Graph.new(registry, 3)
  groups = groups_that_fit(joined_groups(registry, graph, 3), graph, 3)
  expect groups.group_of[0] == groups.group_of[1]
  expect groups.group_of.filter_map(group => copy groups.loads.at(try group))
    == [[3, 1], [3, 1], [2, 1]]
}

test "a recount gives the same groups wherever it's skipped" (seed: u32) {
  var rng = random.new(seed)
  for shape in [model.parcels, model.random_shape(edit rng)] {
    registry = model.registry_of(shape, model.random_pooled_records(edit rng, shape, 24))
    limit = 1 + rng.below(8)
    if registry.is_within(limit) { continue }

    graph = Graph.new(registry, limit)
    joined = joined_groups(registry, graph, limit)
    expect groups_that_fit(joined, graph, limit) == recount(graph, joined.into_stages(), limit)
  }
}
