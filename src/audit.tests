import random
import ./listing { listed }
import ./model { district }
import ./pack

const p1 = "p1,Elm,Bath,state"
const p2 = "p2,Oak,York,church"

fn accepts(outputs: [Registry], limit: Int = 9) -> Bool {
  passes(outputs.map(output => format.encode(output)), fingerprint([district([p1, p2])]), limit)
}

test "the same records pass, in any order and any number of files" {
  expect accepts([district([p2, p1])])
  expect accepts([district([p2]), district([p1])], limit: 1)
}

test "a lost, doubled or changed record is caught" {
  expect not accepts([district([p1])])
  expect not accepts([district([p1, p1])])
  expect not accepts([district([p1, p2]), district([p1])])
  expect not accepts([district(["p1,Elm,Bath,church", "p2,Oak,York,state"])])
  expect not accepts([district(["p1,Elm,York,state", "p2,Oak,Bath,church"])])
  expect not accepts([district(["p1,Bath,Elm,state", p2])])
}

test "a pool that's too large, unsorted or has an unused entry is caught" {
  expect not accepts([district([p1, p2])], limit: 1)
  expect not accepts([district([p1, p2], deleted: ["p3,Ash,Bath,state"])])

  var unsorted = district([p1, p2])
  unsorted.pools[2] = unsorted.pools[2].select([1, 0])
  unsorted.records.columns[1].indexes.reverse()
  expect model.records_of(unsorted) == model.values([p1, p2]) and not accepts([unsorted])
}

test "a table that has changed its name is caught" {
  var renamed = district([p1, p2])
  number = each(0..4)
  if number < 3 { renamed.pools[number].name = "x" } else { renamed.records.name = "x" }
  expect not accepts([renamed])
}

test "a listing has the fingerprint of its records" (seed: u32) {
  var rng = random.new(seed)
  shape = model.random_shape(edit rng)
  registry = model.registry_of(shape, model.random_records(edit rng, shape, 20))
  expect listing_fingerprint(listed(registry)) == fingerprint([registry])
}

test "a record that was packed wrongly is caught" {
  heading = "pool t0\npool t1 t0\npool t2\nrecords t3 t1 t2\n"
  expected = listing_fingerprint("{heading}p1\tElm\tBath\tstate\np2\tOak\tYork\tchurch\n")
  expect passes([format.encode(district([p1, p2]))], expected, 9)

  swapped = district(["p1,Elm,York,state", "p2,Oak,Bath,church"])
  expect not passes([format.encode(swapped)], expected, 9)
}

// The audit reads a listing with code of its own, so it must agree on all that `pack` accepts.
test "any listing that packs has the fingerprint of what was packed" (seed: u32) {
  var rng = random.new(seed)
  starts: List<Text> = ["", "", "\u{feff}", " ", "\n", "#records r\n"]
  gaps: List<Text> = [" ", " ", "  ", "\t", "\r", "\x0b", "\x0c", "\u{a0}"]
  ends: List<Text> = ["\n", "\n", "\r\n", "\r\r\n", "\n\r\n", "\n#a\t\\\n"]
  pieces: List<Text> = [
    "a",
    "x",
    "#",
    "41",
    `\\`,
    `\x5c`,
    `\x5C`,
    `\x09`,
    " ",
    "\r",
    "\u{feff}",
    "records",
  ]
  var text = "{one_of(edit rng, starts)}pool{one_of(edit rng, gaps)}records{one_of(edit rng, ends)}"
  text.add("records pool{one_of(edit rng, gaps)}records")
  for _ in 0..rng.below(4) {
    text.add(one_of(edit rng, ends))
    for _ in 0..rng.below(4) { text.add(one_of(edit rng, pieces)) }
    text.add("\t")
    for _ in 0..rng.below(4) { text.add(one_of(edit rng, pieces)) }
  }

  text.add(one_of(edit rng, ends))
  packed = pack.pack(text) catch _ { return }
  expect listing_fingerprint(text) == fingerprint([packed.registry])
}

fn one_of(edit rng: random.Rng, texts: [Text]) -> Text { texts[rng.below(texts.size)] }
