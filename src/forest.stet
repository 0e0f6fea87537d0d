// A union-find forest, which joins numbered nodes into trees. A tree's root is its lowest node.

// A root is its own parent, and any other node comes after its parent.
pub type Forest { parents: List<u32> }

// Each node starts as a tree by itself.
pub fn Forest.new(size: Size) -> Forest {
  Forest { parents: List.filled_by(size, node => u32(node)) }
}

// Halves the path as it goes, which keeps later searches short.
pub fn Forest.root_of(edit self, node: u32) -> u32 {
  var at = node
  while @parents[at] != at {
    @parents[at] = @parents[@parents[at]]
    at = @parents[at]
  }

  at
}

pub inline fn Forest.join(edit self, one: u32, other: u32) {
  _ = @join_roots(@root_of(one), @root_of(other))
}

// Returns the one that's still a root, and then the one that has become its child.
pub inline fn Forest.join_roots(edit self, a: u32, b: u32) -> (u32, u32) {
  (root, child) = (min(a, b), max(a, b))
  @parents[child] = root
  (root, child)
}

// Asks of each root in order whether its tree is wanted, and numbers those that are. Returns the
// number of each node's tree, if it has one, and how many were numbered.
pub fn Forest.number_trees(self, is_wanted: fn(u32) -> Bool) -> (List<u32?>, Size) {
  var numbers: List<u32?> = List.filled(@parents.size, none), count: Size = 0
  for node, parent in @parents {
    if parent != node {
      numbers[node] = numbers[parent]
    } else if is_wanted(parent) {
      numbers[node] = u32(count)
      count += 1
    }
  }

  (numbers, count)
}
