import random
import ./listing { listed }
import ./model

const heading = "pool t0\npool t1 t0\npool t2\nrecords t3 t1 t2\n"

test "a listing is pooled and sorted" {
  expected = model.values(["p1,Oak,York,state", "p\\2,Oak,Bath,", "A\t,Oak,York,state"])
  expect pack(
    "{heading}p1\tOak\tYork\tstate\r\np\\\\2\tOak\tBath\t\n\\x41\\x09\tOak\tYork\tstate\n"
  ).registry == model.registry_of(model.parcels, expected)
}

test "packing undoes listing" (seed: u32) {
  var rng = random.new(seed)
  shape = model.random_shape(edit rng)
  registry = model.registry_of(shape, model.random_records(edit rng, shape, 20))
  expect pack(listed(registry)).registry == registry
}

test "wherever a listing is cut, it's refused or gives its first records unchanged" (seed: u32) {
  var rng = random.new(seed)
  shape = model.random_shape(edit rng)
  records = model.random_records(edit rng, shape, 4)
  registry = model.registry_of(shape, records)
  var text = listed(registry)
  if rng.chance(0.5) { text = text.replace("\n", "\r\n") }

  for size in 1..=text.size {
    cut = text[..size]
    whole_lines = cut.count(byte => byte == '\n')
    if cut.ends_with("\n") and whole_lines >= shape.size {
      expect pack(cut).registry == model.registry_of(shape, records[..whole_lines - shape.size])
    } else {
      problem: Problem = if cut.ends_with("\n") { :bad_heading } else { :no_ending }
      expect pack(cut) fails BadLine { number: whole_lines + 1, problem }
    }
  }
}

test "a note may hold any bytes but a carriage return" (note: List<u8>, place: u8) {
  text = concat(["#", note.filter(byte => byte is not '\n' | '\r'), [0xff, '\\']])
  line = concat([text, each("\n", "\r\n")])
  expect pack(concat([line, "records r\n", line, "a\n", line])) == pack("records r\na\n")

  at = 1 + place % text.size
  lines: List<Text> = ["pool p\n", "records r\n", "a\n"]
  before = each(0..=lines.size)
  expect pack(concat([
    lines[..before].join(""),
    text[..at],
    "\r",
    text[at..],
    "\r\n",
  ])) fails BadLine { number: before + 1, problem: :carriage_return }
}

test "a carriage return in a note is reported in its line's turn" {
  expect pack("records r\na\tb\n#\r#\n") fails BadLine { number: 2, problem: :too_many_fields }
  expect pack("records r\n#\r#\na\tb") fails BadLine { number: 2, problem: :carriage_return }
}

test "in a record, a carriage return is text" {
  expect pack("records t0\na\r#b\n\r#\r\r\n").registry
    == model.registry_of([[]], [["a\r#b"], ["\r#\r"]])
}

test "only a # at the start makes a note, and only a line with nothing is blank" {
  texts: [Str] = ["a#", " #", " ", "\r", "\u{feff}#"]
  expect pack("records t0\n{texts.join("\r\n")}\r\n").registry
    == model.registry_of([[]], model.values(texts))
  for line in texts + ["\t"] {
    expect pack("\n{line}\r\nrecords r\n") fails BadLine { number: 2, problem: :bad_heading }
  }
}

test "notes and blank lines count as lines, and need their endings" {
  expect pack("#\n\r\n") fails BadLine { number: 3, problem: :bad_heading }
  expect pack("pool a\n#records r\n\n") fails BadLine { number: 4, problem: :bad_heading }
  expect pack("#\npool a\n\npool a\n") fails BadLine { number: 4, problem: :bad_name }
  expect pack("\nrecords r\n#\n\na\tb\n#") fails BadLine { number: 5, problem: :too_many_fields }

  last = each("#", "# note\r", "\r")
  expect pack("\n{last}") fails BadLine { number: 2, problem: :no_ending }
  expect pack("records r\n\na\n{last}") fails BadLine { number: 4, problem: :no_ending }
}

test "any bytes survive a listing" (texts: List<List<u8>>) {
  var registry = Registry { pools: [], records: Table { name: "r", columns: [] } }
  for bytes in texts + [[0xef, 0xbb, 0xbf, '\r'], [], ['#'], ['#', '#']] {
    registry.records.texts.push(bytes)
  }

  expect pack(listed(registry)).registry == registry
}

test "a mistake is reported with its line" {
  expect pack("") fails BadLine { number: 1, problem: :bad_heading }
  expect pack("pool a\n") fails BadLine { number: 2, problem: :bad_heading }
  expect pack("table a\n") fails BadLine { number: 1, problem: :bad_heading }
  expect pack("pool a\npool\n") fails BadLine { number: 2, problem: :bad_heading }
  expect pack(concat(["pool ", [0xff], "\n"])) fails BadLine { number: 1, problem: :bad_heading }
  expect pack("pool a\nrecords a\n") fails BadLine { number: 2, problem: :bad_name }
  expect pack("pool a a\n") fails BadLine { number: 1, problem: :unknown_pool }
  expect pack("{heading}p\ta\tb\n") fails BadLine { number: 5, problem: :too_few_fields }
  expect pack("{heading}p\ta\tb\tc\td\n") fails BadLine { number: 5, problem: :too_many_fields }
  for field in [`\`, `\t`, `\x4`, `\xg0`, `a\-`, `\-a`] {
    expect pack("records r\n{field}\n") fails BadLine { number: 2, problem: :bad_escape }
  }
}

test "an empty record's line stands for no field of a longer record" {
  expect pack("{heading}\\-\n") fails BadLine { number: 5, problem: :too_few_fields }
  expect pack("{heading}p\ta\tb\t\\-\n") fails BadLine { number: 5, problem: :bad_escape }
}

// Each pool refers to the one before it.
fn chain(pools: Int) -> Text {
  List.filled_by(pools, i => if i == 0 { "pool p0\n" } else { "pool p{i} p{i - 1}\n" }).join("")
}

test "the most pools and columns that a file can have" {
  deepest = pack("{chain(255)}records r p254\nx{"\tx".repeat(255)}\n").registry
  widest = pack("pool p\nrecords r{" p".repeat(255)}\nx{"\tx".repeat(255)}\n").registry
  for registry in [deepest, widest] { expect format.decode(format.encode(registry)) == registry }

  expect pack(chain(256)) fails BadLine { number: 256, problem: :too_many_pools }
  expect pack("pool p\nrecords r{" p".repeat(256)}\n") fails BadLine {
    problem: :too_many_columns,
    ..,
  }
}

test "a note is no record where a record has more fields than can be counted" {
  doubling = List.filled_by(254, i => "pool p{i + 1} p{i} p{i}\n").join("")
  expect pack("pool p0\n{doubling}records r p254\n#1\ta\n").lookalikes == []
}
