import ./model

fn needs_by_node(lines: [Str], limit: Int) -> List<List<Node>> {
  graph = Graph.new(model.district(lines), limit)
  List.filled_by(graph.node_count, node => copy graph.needs_of(node))
}

test "pools that fit are left out" {
  // Only the three streets are kept.
  expect needs_by_node(["p,Oak,York,x", "q,Elm,York,x", "r,Ash,York,y"], 2)
    == [[], [], [], [2], [1], [0]]
}

test "a pool's nodes follow those of the pools before it" {
  // These are two towns, two streets, two categories and two records.
  expect needs_by_node(["p,Elm,York,y", "q,Oak,Bath,x"], 1)
    == [[], [], [1], [0], [], [], [2, 5], [3, 4]]
}

test "a pool that fits is kept if it refers to one that doesn't" {
  registry = model.registry_of([[], [0, 0], [1]], model.values(["p,corner,Elm,Oak"]))
  graph = Graph.new(registry, 1)
  expect graph.pool_of == [0, 0, 1]
  expect graph.needs_of(2) == [0, 1] and graph.needs_of(3) == [2]
}

test "only a way through overflowing pools is a link" {
  // These are three towns, three streets, one owner whose office is on Hall, and two records.
  records = model.values(["p,state,Hall,Ely,Ash,Bath", "q,state,Hall,Ely,Oak,York"])
  graph = Graph.new(model.registry_of([[], [0], [1], [2, 1]], records), 2)
  expect List.filled_by(graph.node_count, node => copy graph.links_of(node))
    == [[], [], [], [0], [], [2], [], [3], [5]]
  expect graph.needs_of(4) == [1] and graph.needs_of(6) == [4] and graph.needs_of(7) == [3, 6]
}
