// What `merge` and `pack` put in their parts, and which inputs `merge` refuses.
import crc
import random
import server/scenarios { CommandResult, read_file_bytes, run_command, write_file }
import ../format
import ../listing
import ../main {
  file_of, listing_of, north, read_parts, refusal, south, too_large, with_tool, write_inputs,
}
import ../model
import ../tables { Registry }

// ## One part or several

test "merge writes one file if everything fits" with scenarios {
  with_tool(() => {
    expect run_command("merge north south -o out") == CommandResult {}
    expect read_file_bytes("out/part-0001.pool") == file_of(north + south)
    expect read_file_bytes("out/part-0002.pool") is none
  })
}

test "inputs with no records give one file, however many entries they have" with scenarios {
  with_tool(() => {
    write_file("none", format.encode(model.registry_of(model.parcels, [], model.values(north))))
    expect run_command("merge none none -o out --max-entries 1") == CommandResult {}
    expect read_parts("out") == [model.registry_of(model.parcels, [])]
  })
}

test "merge splits when a pool would overflow, and each file stands alone" with scenarios {
  with_tool(() => {
    expect run_command("merge north south -o out --max-entries 2") == CommandResult {}
    expect read_file_bytes("out/part-0001.pool") == file_of([north[0], north[1], south[1]])
    expect read_file_bytes("out/part-0002.pool") == file_of([south[0]])
    expect read_file_bytes("out/part-0003.pool") is none
  })
}

test "office addresses don't scatter streets" with scenarios {
  with_tool(() => {
    heading: [Str] = [
      "pool streets",
      "pool owners streets",
      "pool descriptions",
      "records parcels streets owners descriptions",
    ]

    parcels: [Str] = [
      "1,Ash,church,Hall,a", "2,Ash,state,Hall,b", "3,Elm,church,Hall,c", "4,Elm,state,Hall,d",
      "5,Oak,church,Hall,e", "6,Oak,state,Hall,f",
    ]

    write_file("offices.txt", listing_of(heading, parcels))
    expect run_command("pack offices.txt -o out --max-entries 4") == CommandResult {}
    expect run_command("show out/part-0001.pool").stdout == listing_of(heading, parcels[..4])
    expect run_command("show out/part-0002.pool").stdout == listing_of(heading, parcels[4..])
  })
}

test "two districts that share a description take no more than two parts" with scenarios {
  with_tool(() => {
    heading: [Str] = ["pool streets", "pool descriptions", "records parcels streets descriptions"]
    parcels: [Str] = [
      "N-1,Ash,house", "N-2,Oak,barn", "N-3,Elm,barn", "N-4,Oak,house", "S-1,Pier,shed",
      "S-2,Pier,hut", "S-3,Quay,house", "S-4,Pier,house",
    ]

    write_file("districts.txt", listing_of(heading, parcels))
    expect run_command("pack districts.txt -o out --max-entries 3") == CommandResult {}
    expect run_command("where streets out/part-0003.pool").exit_code == 2
    expect run_command("show out/part-0001.pool").stdout == listing_of(heading, parcels[..4])
    expect run_command("show out/part-0002.pool").stdout == listing_of(heading, parcels[4..])
  })
}

test "packed districts are merged by town, and not with another layout or a listing"
    with scenarios {
  with_tool(() => {
    heading: [Str] = [
      "pool towns",
      "pool streets towns",
      "pool descriptions",
      "records parcels streets descriptions",
    ]

    parcels: [Str] = [
      "N-1,High Street,York,shop",
      "N-2,Quay,Hull,dock",
      "S-1,High Street,Hull,dock",
      "S-2,Mill Lane,York,house",
    ]

    write_file("n.txt", listing_of(heading, parcels[..2]))
    write_file("s.txt", listing_of(heading, parcels[2..]))
    write_file("labels.txt", "records labels\n\\-\n")
    for name in ["n", "s", "labels"] {
      expect run_command("pack {name}.txt -o {name}") == CommandResult {}
    }

    first = "n/part-0001.pool"
    expect run_command("merge {first} s/part-0001.pool -o all --max-entries 2") == CommandResult {}
    expect run_command("show all/part-0001.pool all/part-0002.pool")
      == CommandResult { stdout: listing_of(heading, [1, 2, 0, 3].map(at => parcels[at])) }

    expect run_command("merge {first} labels/part-0001.pool -o mixed")
      == refusal(1, "labels/part-0001.pool: its pools or columns differ from those of {first}")
    expect run_command("merge {first} s.txt -o mixed")
      == refusal(1, "s.txt: it isn't a pooled record file")
  })
}

// ## The rules of the spec, on generated inputs

// Checks that only an entry that's too large is in several parts, and returns the lines for those.
fn expect_together(pool: Int, parts: [Registry], shape: model.Shape, limit: Int) -> Text {
  held = parts.map(part => model.records_of(part))
  var lines = ""
  for entry in model.needed(shape, held.flatten())[pool] {
    own = held.map(
      records => records.filter(record => model.entry_of(shape, pool, record) == entry)
    )
    first = own.find_where(records => not records.is_empty()) else continue
    last = own.find_last_where(records => not records.is_empty()) else panic("there's a first")
    expect (first == last) == model.fits(shape, own.flatten(), limit)
    if first < last {
      lines.add(too_large(first + 1, last + 1, model.shown(entry, ", ")))
    }
  }

  lines
}

fn expect_output(
  result: CommandResult,
  parts: [Registry],
  shape: model.Shape,
  all: [model.Value],
  limit: Int,
  stderr: Str,
) {
  if all.any(record => not model.fits(shape, [record], limit)) {
    expect result.exit_code == 1 and result.stderr.contains("alone needs") and parts.is_empty()
    number = result.stderr.words().get(2)?.to_int() else panic("it names a record")
    expect not model.fits(shape, [all[number - 1]], limit)
    return
  }

  expect result == CommandResult { stderr }
  expect parts.flat_map(part => model.records_of(part)).sorted() == all.sorted()
  expect (parts.size == 1) == model.fits(shape, all, limit)
  for part in parts {
    pools = part.pools.map(pool => model.values_of(part, pool))
    expect pools == model.needed(shape, model.records_of(part))
    expect pools.all(pool => pool.size <= limit)
    expect part.layout() == model.registry_of(shape, [])
  }
}

// Runs a command whose inputs have these records, and checks its output against the spec. It's run
// again with each pool kept together.
fn expect_the_rules(
  command: Str,
  shape: model.Shape,
  all: [model.Value],
  limit: Int,
  warnings: Str = "",
) {
  limited = "{command} --max-entries {limit}"
  expect_output(run_command("{limited} -o out"), read_parts("out"), shape, all, limit, warnings)
  for pool in 0..shape.size {
    result = run_command("{limited} -o by{pool} --keep-together t{pool}")
    parts = read_parts("by{pool}")
    if model.leads_to(shape, pool) {
      stderr = "{warnings}{expect_together(pool, parts, shape, limit)}"
      expect_output(result, parts, shape, all, limit, stderr)
    } else {
      expect result == refusal(2, "the records lead to no pool named t{pool}") and parts.is_empty()
    }
  }
}

test "a merge keeps every rule of the spec" (seed: u32) with scenarios {
  with_tool(() => {
    var rng = random.new(seed), all = List<model.Value>(), inputs = List<Registry>()
    shape = model.random_shape(edit rng)
    for _ in 0..=rng.below(4) {
      records = model.random_records(edit rng, shape, 8)
      deleted = model.random_records(edit rng, shape, 3)
      inputs.push(model.registry_of(shape, records, deleted))
      all.extend(records)
    }

    (names, warnings) = write_inputs(inputs)
    expect_the_rules("merge{names}", shape, all, 1 + rng.below(8), warnings)
  })
}

test "pack keeps every rule of the spec" (seed: u32) with scenarios {
  with_tool(() => {
    var rng = random.new(seed)
    shape = model.random_shape(edit rng)
    records = model.random_records(edit rng, shape, 20)
    var text = listing.heading(model.registry_of(shape, []))
    for record in records { text.add(model.line_of(record)) }

    write_file("listing", text)
    expect_the_rules("pack listing", shape, records, 1 + rng.below(8))
  })
}

// ## Refusals

test "a bad input is named, and nothing is written" with scenarios {
  with_tool(() => {
    write_file("cut", file_of(north)[..40])
    write_file("other", format.encode(model.registry_of([[], [0]], [])))
    expect run_command("merge north cut -o out")
      == refusal(1, "cut: its checksum is wrong, so it's damaged or cut short")
    expect run_command("merge north other -o out")
      == refusal(1, "other: its pools or columns differ from those of north")
    expect run_command("merge north x -o out") == refusal(2, "x: no such file or folder")
    expect run_command("merge -o out").exit_code == 2
    expect run_command("merge north -o out --max-entries 65537").exit_code == 2
    expect read_file_bytes("out/part-0001.pool") is none
  })
}

test "inputs that differ in one name or one reference are refused" with scenarios {
  with_tool(() => {
    var other = model.registry_of(model.parcels, [])
    match each(0..4) {
      0 => other.pools[2].name = "owners"
      1 => other.records.name = "parcels"
      2 => other.records.columns.reverse()
      else => other.pools[1].columns.clear()
    }

    write_file("other", format.encode(other))
    expect run_command("merge north south other -o out")
      == refusal(1, "other: its pools or columns differ from those of north")
  })
}

// A checksum stops most damage before the tables are read, so this mends it afterward.
test "a changed file with a right checksum is refused, or merged as it reads" (seed: u32)
    with scenarios {
  with_tool(() => {
    var rng = random.new(seed), file = file_of(north + south)
    file.truncate(file.size - 4)
    most = if rng.chance(0.5) { 3 } else { 256 }
    for _ in 0..=rng.below(2) { file[5 + rng.below(file.size - 5)] = u8(rng.below(most)) }
    file.put_le32(crc.crc32(0, file))
    write_file("changed", file)

    held = format.decode(file) catch damage {
      expect run_command("merge changed -o out") == refusal(1, "changed: {damage.message}")
      expect read_parts("out").is_empty()
      return
    }

    expect run_command("merge changed changed -o out --max-entries 2").exit_code == 0
    expect read_parts("out").flat_map(part => model.records_of(part)).sorted()
      == (model.records_of(held) + model.records_of(held)).sorted()
  })
}

test "a record that's too large is numbered from 1, through all the inputs" with scenarios {
  with_tool(() => {
    corners: model.Shape = [[], [0, 0]]
    write_file("a", format.encode(model.registry_of(corners, model.values(["1,x,x", "2,y,y"]))))
    write_file("b", format.encode(model.registry_of(corners, model.values(["3,x,y", "4,z,z"]))))
    expect run_command("merge a b -o out --max-entries 1{each("", " --keep-together t0")}")
      == refusal(1, "record 3 alone needs more entries than --max-entries allows")
  })
}
