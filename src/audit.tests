import ./model

const p1 = "p1,Elm,Bath,state"
const p2 = "p2,Oak,York,church"

fn district(lines: [Str], deleted: [Str] = []) -> Registry {
  model.registry_of(model.parcels, model.values(lines), model.values(deleted))
}

fn accepts(outputs: [Registry], limit: Int = 9) -> Bool {
  passes(outputs.map(output => format.encode(output)), fingerprint([district([p1, p2])]), limit)
}

test "the same records pass, in any order and any number of files" {
  expect accepts([district([p2, p1])])
  expect accepts([district([p2]), district([p1])], limit: 1)
}

test "a lost, doubled or changed record is caught" {
  expect not accepts([district([p1])])
  expect not accepts([district([p1, p1])])
  expect not accepts([district([p1, p2]), district([p1])])
  expect not accepts([district(["p1,Elm,Bath,church", "p2,Oak,York,state"])])
  expect not accepts([district(["p1,Elm,York,state", "p2,Oak,Bath,church"])])
  expect not accepts([district(["p1,Bath,Elm,state", p2])])
}

test "a pool that's too large, unsorted or has an unused entry is caught" {
  expect not accepts([district([p1, p2])], limit: 1)
  expect not accepts([district([p1, p2], deleted: ["p3,Ash,Bath,state"])])

  var unsorted = district([p1, p2])
  unsorted.pools[2] = unsorted.pools[2].select([1, 0])
  unsorted.records.columns[1].indexes.reverse()
  expect model.records_of(unsorted) == model.values([p1, p2]) and not accepts([unsorted])
}
