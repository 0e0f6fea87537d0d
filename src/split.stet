// Decides which records go in which output file.
import ./cut { Placement }
import ./graph { Graph }
import ./tables { Registry }

// Returns the rows of each file's records, in order. No file needs more than `limit` entries of any
// pool. The registry mustn't have duplicate or unused entries, or it might be split needlessly.
pub fn split(registry: Registry, limit: Int) -> List<List<u32>> {
  records = List.filled_by(registry.records.size(), row => u32(row))
  if registry.pools.all(pool => pool.size() <= limit) { return [records] }

  rows_by_file(cut.cut(Graph.new(registry, limit), records, limit))
}

fn rows_by_file(placement: Placement) -> List<List<u32>> {
  var files = List.filled(placement.loads.size, List<u32>())
  for row, file in placement.file_of { files[file - 1].push(u32(row)) }
  files
}
