// Finds the inputs that repeat an earlier one, and so would have their records saved again.
import ./tables { Registry }

// Both are positions among the inputs.
pub data Repeat { input: Int, first: Int }

// Returns, in order, each input that has records and equals an earlier one.
pub fn find(inputs: [Registry]) -> List<Repeat> {
  // Sorting brings equal inputs together, and keeps their order. Inputs often have a pool in
  // common, so their records tell them apart sooner.
  var order = List.filled_by(inputs.size, at => at)
  order.retain(at => inputs[at].records.size() > 0)
  order.sort_with((a, b) => {
    (left, right) = (inputs[a], inputs[b])
    if left.records == right.records {
      left.pools < right.pools
    } else {
      left.records < right.records
    }
  })

  var repeats = List<Repeat>(), start = 0
  for at in 1..order.size {
    if inputs[order[at]] == inputs[order[start]] {
      repeats.push(Repeat { input: order[at], first: order[start] })
    } else {
      start = at
    }
  }

  repeats.sorted_by(repeat => repeat.input)
}
