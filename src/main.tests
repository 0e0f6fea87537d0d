// These tests run the real main on a simulated machine.
import crc
import file_details
import random
import sim
import server/scenarios {
  CommandResult, check_all_or_nothing, check_concurrent, main_host, read_file_bytes, run_command,
  write_file,
}
import ./model

const north: [Str] = ["p1,Elm,Bath,state", "p2,Oak,York,state"]
const south: [Str] = ["p3,Elm,York,church", "p4,Oak,York,state"]

fn file_of(lines: [Str]) -> List<u8> {
  format.encode(model.registry_of(model.parcels, model.values(lines)))
}

fn with_tool(scene: fn()) {
  north_file = file_of(north)
  south_file = file_of(south)
  files: [(Str, [u8])] = [("north", north_file[..]), ("south", south_file[..])]
  scenarios.run(main, autostart: false, files: files, scene)
}

fn refusal(exit_code: u8, message: Str) -> CommandResult {
  CommandResult { exit_code, stderr: "poolmerge: {message}\n" }
}

test "merge writes one file if everything fits" with scenarios {
  with_tool(() => {
    expect run_command("merge north south -o out") == CommandResult {}
    expect read_file_bytes("out/part-0001.pool") == file_of(north + south)
    expect read_file_bytes("out/part-0002.pool") is none
  })
}

test "merge splits when a pool would overflow, and each file stands alone" with scenarios {
  with_tool(() => {
    expect run_command("merge north south -o out --max-entries 2") == CommandResult {}
    expect read_file_bytes("out/part-0001.pool") == file_of([north[0], north[1], south[1]])
    expect read_file_bytes("out/part-0002.pool") == file_of([south[0]])
    expect read_file_bytes("out/part-0003.pool") is none
  })
}

test "office addresses don't scatter streets" with scenarios {
  with_tool(() => {
    heading: [Str] = [
      "pool streets",
      "pool owners streets",
      "pool descriptions",
      "records parcels streets owners descriptions",
    ]

    parcels: [Str] = [
      "1,Ash,church,Hall,a", "2,Ash,state,Hall,b", "3,Elm,church,Hall,c", "4,Elm,state,Hall,d",
      "5,Oak,church,Hall,e", "6,Oak,state,Hall,f",
    ]

    write_file("offices.txt", listing_of(heading, parcels))
    expect run_command("pack offices.txt -o out --max-entries 4") == CommandResult {}
    expect run_command("show out/part-0001.pool").stdout == listing_of(heading, parcels[..4])
    expect run_command("show out/part-0002.pool").stdout == listing_of(heading, parcels[4..])
  })
}

test "two districts that share a description take no more than two parts" with scenarios {
  with_tool(() => {
    heading: [Str] = ["pool streets", "pool descriptions", "records parcels streets descriptions"]
    parcels: [Str] = [
      "N-1,Ash,house", "N-2,Oak,barn", "N-3,Elm,barn", "N-4,Oak,house", "S-1,Pier,shed",
      "S-2,Pier,hut", "S-3,Quay,house", "S-4,Pier,house",
    ]

    write_file("districts.txt", listing_of(heading, parcels))
    expect run_command("pack districts.txt -o out --max-entries 3") == CommandResult {}
    expect run_command("where streets out/part-0003.pool").exit_code == 2
    expect run_command("show out/part-0001.pool").stdout == listing_of(heading, parcels[..4])
    expect run_command("show out/part-0002.pool").stdout == listing_of(heading, parcels[4..])
  })
}

fn read_parts(folder: Str) -> List<Registry> {
  var parts = List<Registry>()
  while read_file_bytes("{folder}/part-{(parts.size + 1).zero_pad(4)}.pool") is some(file) {
    parts.push(format.decode(file) catch e { panic("{e.message}") })
  }

  parts
}

// Runs a command whose inputs have these records, and checks its output against the spec. It's run
// again with each pool kept together.
fn expect_the_rules(
  command: Str,
  shape: model.Shape,
  all: [model.Value],
  limit: Int,
  warnings: Str = "",
) {
  limited = "{command} --max-entries {limit}"
  expect_output(run_command("{limited} -o out"), read_parts("out"), shape, all, limit, warnings)
  for pool in 0..shape.size {
    result = run_command("{limited} -o by{pool} --keep-together t{pool}")
    parts = read_parts("by{pool}")
    if model.leads_to(shape, pool) {
      stderr = "{warnings}{expect_together(pool, parts, shape, limit)}"
      expect_output(result, parts, shape, all, limit, stderr)
    } else {
      expect result == refusal(2, "the records lead to no pool named t{pool}") and parts.is_empty()
    }
  }
}

// Checks that only an entry that's too large is in several parts, and returns the lines for those.
fn expect_together(pool: Int, parts: [Registry], shape: model.Shape, limit: Int) -> Text {
  held = parts.map(part => model.records_of(part))
  var lines = ""
  for entry in model.needed(shape, held.flatten())[pool] {
    own = held.map(
      records => records.filter(record => model.entry_of(shape, pool, record) == entry)
    )
    first = own.find_where(records => not records.is_empty()) else continue
    last = own.find_last_where(records => not records.is_empty()) else panic("there's a first")
    expect (first == last) == model.fits(shape, own.flatten(), limit)
    if first < last {
      lines.add(too_large(first + 1, last + 1, model.shown(entry, ", ")))
    }
  }

  lines
}

fn too_large(first: Int, last: Int, fields: Str) -> Text {
  "poolmerge: too large for one part, so in parts {first} to {last}: {fields}\n"
}

fn expect_output(
  result: CommandResult,
  parts: [Registry],
  shape: model.Shape,
  all: [model.Value],
  limit: Int,
  stderr: Str,
) {
  if all.any(record => not model.fits(shape, [record], limit)) {
    expect result.exit_code == 1 and result.stderr.contains("alone needs") and parts.is_empty()
    number = result.stderr.words().get(2)?.to_int() else panic("it names a record")
    expect not model.fits(shape, [all[number - 1]], limit)
    return
  }

  expect result == CommandResult { stderr }
  expect parts.flat_map(part => model.records_of(part)).sorted() == all.sorted()
  expect (parts.size == 1) == model.fits(shape, all, limit)
  for part in parts {
    pools = part.pools.map(pool => model.values_of(part, pool))
    expect pools == model.needed(shape, model.records_of(part))
    expect pools.all(pool => pool.size <= limit)
    expect part.layout() == model.registry_of(shape, [])
  }
}

test "a merge keeps every rule of the spec" (seed: u32) with scenarios {
  with_tool(() => {
    var rng = random.new(seed), all = List<model.Value>(), inputs = List<Registry>()
    shape = model.random_shape(edit rng)
    for _ in 0..=rng.below(4) {
      records = model.random_records(edit rng, shape, 8)
      deleted = model.random_records(edit rng, shape, 3)
      inputs.push(model.registry_of(shape, records, deleted))
      all.extend(records)
    }

    (names, warnings) = write_inputs(inputs)
    expect_the_rules("merge{names}", shape, all, 1 + rng.below(8), warnings)
  })
}

test "pack keeps every rule of the spec" (seed: u32) with scenarios {
  with_tool(() => {
    var rng = random.new(seed)
    shape = model.random_shape(edit rng)
    records = model.random_records(edit rng, shape, 20)
    var text = listing.heading(model.registry_of(shape, []))
    for record in records { text.add(model.line_of(record)) }

    write_file("listing", text)
    expect_the_rules("pack listing", shape, records, 1 + rng.below(8))
  })
}

test "a file that's named twice gives its records twice, with a warning" with scenarios {
  with_tool(() => {
    expect run_command("merge north ./north -o out") == CommandResult {
      stderr: "poolmerge: ./north: repeats north, so its records are saved again\n",
    }

    expect read_file_bytes("out/part-0001.pool") == file_of(north + north)
  })
}

test "inputs with no records give one file, however many entries they have" with scenarios {
  with_tool(() => {
    write_file("none", format.encode(model.registry_of(model.parcels, [], model.values(north))))
    expect run_command("merge none none -o out --max-entries 1") == CommandResult {}
    expect read_parts("out") == [model.registry_of(model.parcels, [])]
  })
}

test "a record that's too large is numbered from 1, through all the inputs" with scenarios {
  with_tool(() => {
    corners: model.Shape = [[], [0, 0]]
    write_file("a", format.encode(model.registry_of(corners, model.values(["1,x,x", "2,y,y"]))))
    write_file("b", format.encode(model.registry_of(corners, model.values(["3,x,y", "4,z,z"]))))
    expect run_command("merge a b -o out --max-entries 1{each("", " --keep-together t0")}")
      == refusal(1, "record 3 alone needs more entries than --max-entries allows")
  })
}

test "records and entries are counted together, through all the inputs" {
  // Each has two records, two towns, two streets and one category.
  inputs = List.filled(2, model.registry_of(model.parcels, model.values(north)))
  expect check_row_count(inputs, 14) succeeds
  expect check_row_count(inputs, 13) fails Failure {
    trouble: :bad_input,
    message: "the input has more than 13 records and entries",
  }
}

test "show prints the same records before a merge and after it" with scenarios {
  with_tool(() => {
    records = (north + south).join("\n").replace(",", "\t")
    stdout = "pool t0\npool t1 t0\npool t2\nrecords t3 t1 t2\n{records}\n"
    expect run_command("show north south") == CommandResult { stdout }
    expect run_command("merge north south -o out").exit_code == 0
    expect run_command("show out/part-0001.pool") == CommandResult { stdout }
  })
}

test "pack makes a file from what show prints" with scenarios {
  with_tool(() => {
    write_file("listing", run_command("show north").stdout)
    expect run_command("pack listing -o out") == CommandResult {}
    expect read_file_bytes("out/part-0001.pool") == file_of(north)

    write_file("listing", "records r\na\tb\n")
    expect run_command("pack listing -o other")
      == refusal(1, "listing: line 2: the record has too many fields")
  })
}

test "records that look like notes or blank lines survive show and pack" with scenarios {
  with_tool(() => {
    file = format.encode(model.registry_of([[]], model.values(["#1", "", `\-`, " ", "#", ""])))
    write_file("odd", file)
    stdout = "records t0\n\\x231\n\\-\n\\\\-\n \n\\x23\n\\-\n"
    expect run_command("show odd") == CommandResult { stdout }

    write_file("listing", stdout)
    expect run_command("pack listing -o out") == CommandResult {}
    expect read_file_bytes("out/part-0001.pool") == file
  })
}

const north_heading: [Str] = [
  "pool towns",
  "pool streets towns",
  "pool owners",
  "pool descriptions",
  "records parcels streets owners descriptions",
]

const north_lines: [Str] = north_heading + [
  "N-1\tHigh Street\tYork\tprivate\tshop",
  "N-2\tMill Lane\tYork\tchurch\tmeadow",
  "N-3\tHigh Street\tRipon\tprivate\thouse",
]

fn expect_refused_listing(text: Str, line: Int, problem: Str) {
  write_file("north.txt", text)
  expect run_command("pack north.txt -o out") == refusal(1, "north.txt: line {line}: {problem}")
  expect run_command("show out/part-0001.pool").exit_code == 2
}

test "a listing that's cut short is refused, and nothing is written" with scenarios {
  with_tool(() => {
    no_ending = "the line has no ending, so the listing may be cut short"
    expect_refused_listing(north_lines.join("\n").trim_suffix("se"), 8, no_ending)
    expect_refused_listing(north_lines.join("\r\n") + "\r", 8, no_ending)
    expect_refused_listing(north_heading.join("\n"), 5, no_ending)

    // A mistake in the last line gives way to it, but one in an earlier line comes first.
    first_record = north_lines[..6].join("\n")
    expect_refused_listing("{first_record}\nN-2\tMill La", 7, no_ending)
    expect_refused_listing(
      "{first_record}\textra\nN-2\tMill La",
      6,
      "the record has too many fields",
    )
  })
}

test "a listing's lines may end in CR LF, and its last field may be empty" with scenarios {
  with_tool(() => {
    stdout = north_lines[..7].join("\n").trim_suffix("meadow") + "\n"
    write_file("north.txt", stdout.replace("\n", "\r\n"))
    expect run_command("pack north.txt -o out") == CommandResult {}
    expect run_command("show out/part-0001.pool") == CommandResult { stdout }
  })
}

test "a bad input is named, and nothing is written" with scenarios {
  with_tool(() => {
    write_file("cut", file_of(north)[..40])
    write_file("other", format.encode(model.registry_of([[], [0]], [])))
    expect run_command("merge north cut -o out")
      == refusal(1, "cut: its checksum is wrong, so it's damaged or cut short")
    expect run_command("merge north other -o out")
      == refusal(1, "other: its pools or columns differ from those of north")
    expect run_command("merge north x -o out") == refusal(2, "x: no such file or folder")
    expect run_command("merge -o out").exit_code == 2
    expect run_command("merge north -o out --max-entries 65537").exit_code == 2
    expect read_file_bytes("out/part-0001.pool") is none
  })
}

test "inputs that differ in one name or one reference are refused" with scenarios {
  with_tool(() => {
    var other = model.registry_of(model.parcels, [])
    match each(0..4) {
      0 => other.pools[2].name = "owners"
      1 => other.records.name = "parcels"
      2 => other.records.columns.reverse()
      else => other.pools[1].columns.clear()
    }

    write_file("other", format.encode(other))
    expect run_command("merge north south other -o out")
      == refusal(1, "other: its pools or columns differ from those of north")
  })
}

// A checksum stops most damage before the tables are read, so this mends it afterward.
test "a changed file with a right checksum is refused, or merged as it reads" (seed: u32)
    with scenarios {
  with_tool(() => {
    var rng = random.new(seed), file = file_of(north + south)
    file.truncate(file.size - 4)
    most = if rng.chance(0.5) { 3 } else { 256 }
    for _ in 0..=rng.below(2) { file[5 + rng.below(file.size - 5)] = u8(rng.below(most)) }
    file.put_le32(crc.crc32(0, file))
    write_file("changed", file)

    held = format.decode(file) catch damage {
      expect run_command("merge changed -o out") == refusal(1, "changed: {damage.message}")
      expect read_parts("out").is_empty()
      return
    }

    expect run_command("merge changed changed -o out --max-entries 2").exit_code == 0
    expect read_parts("out").flat_map(part => model.records_of(part)).sorted()
      == (model.records_of(held) + model.records_of(held)).sorted()
  })
}

test "nothing that exists is replaced" with scenarios {
  with_tool(() => {
    expect run_command("merge north -o out").exit_code == 0
    expect run_command("merge south -o out") == refusal(3, "out: it already exists")
    expect run_command("merge south -o north") == refusal(3, "north: it already exists")
    expect read_file_bytes("out/part-0001.pool") == file_of(north)
    expect read_file_bytes("north") == file_of(north)
  })
}

test "an output that exists is named as it was typed" with scenarios {
  with_tool(() => {
    write_file("national/notes.txt", "one folder a year\n")
    expect run_command("merge north -o national/2026") == CommandResult {}
    part = "national/2026/part-0001.pool"
    typed = each("national/2026", "national/2026/", "./national//2026", "/here/national/2026", part)
    expect run_command("merge {part} {part} -o {typed}") == refusal(3, "{typed}: it already exists")
    expect read_file_bytes(part) == file_of(north)
  })
}

type Thing = empty_folder | full_folder | file | pipe | link_to_folder | broken_link

// Makes national/2026. A file or a folder gets a group that isn't the program's own.
fn prepare(thing: Thing) {
  main_host().run_function(() => {
    path: Path = "national/2026"
    match thing {
      :empty_folder | :full_folder => file_details.make_folder(path, 0o700)
      :file => io.save_new(path, "mine")
      :pipe => file_details.make_pipe(path, 0o600)
      :link_to_folder => file_details.make_symlink("empty", path)
      :broken_link => file_details.make_symlink("nowhere", path)
    }

    if thing is :full_folder { io.save_new("{path}/notes", "mine") }
    if thing is :empty_folder | :full_folder | :file {
      file_details.chown(path, none, 100)
      file_details.chmod(path, 0o2770)
    }
  })
}

data Listed { name: Text, inode: Int, user: Int, group: Int, mode: Int, size: Int }

// Everything in national/, at any depth.
fn survey() -> List<Listed> {
  main_host().run_function(() => {
    io.walk("national", enter: _ => true).map(entry => {
      found = file_details.metadata(entry.path, follow: false) else panic("it was just listed")
      Listed {
        name: entry.name,
        inode: found.inode,
        user: found.user,
        group: found.group,
        mode: found.mode,
        size: found.size,
      }
    })
  })
}

fn with_national_folder(scene: fn()) {
  with_tool(() => {
    write_file("listing", "records r\na\n")
    main_host().run_function(() => io.make_folders("national/empty"))
    scene()
  })
}

fn already_exists() -> CommandResult { refusal(3, "national/2026: it already exists") }

test "whatever has the output's name stays as it was, with nothing beside it" with scenarios {
  with_national_folder(() => {
    prepare(each(Thing.all))
    before = survey()
    command = each("merge north south", "merge north south --max-entries 2", "pack listing")
    expect run_command("{command} -o national/2026") == already_exists()
    expect survey() == before
  })
}

test "a folder that's made at any moment of a run isn't replaced" with scenarios {
  with_national_folder(() => {
    last = 80
    operation = each(1..=last)
    (run, made) = sim.pause_at_file_operation(
      operation,
      1m,
      () => run_command("merge north -o national/2026"),
      _ => {
        if survey().any(entry => entry.name == "2026") { return none }  // The run came first.
        prepare(:empty_folder)
        survey().filter(entry => not entry.name.starts_with(".partial-tree-of-"))
      },
    )

    if operation == last { expect made is none }  // So no operation was left out.
    if made is some(some(before)) {
      expect run == already_exists() and survey() == before
    } else {
      expect run == CommandResult {}
      expect read_file_bytes("national/2026/part-0001.pool") == file_of(north)
    }
  })
}

test "whatever fails, the output is whole or missing" with scenarios {
  option = each("", " --keep-together t0")
  with_tool(() => check_all_or_nothing("merge north south -o out --max-entries 2{option}"))
}

test "two merges into one folder act as if one ran after the other" with scenarios {
  with_tool(() => check_concurrent("merge north -o out", "merge south -o out", busy: ["busy"]))
}

// ## The index

test "where counts each entry's records in each file, in the pool's order" with scenarios {
  with_tool(() => {
    expect run_command("where t0 south ./north south") == CommandResult {
      stdout: "Bath\t1\t./north\nYork\t2\tsouth\nYork\t1\t./north\nYork\t2\tsouth\n",
    }

    expect run_command("where t1 south north") == CommandResult {
      stdout: "Elm\tBath\t1\tnorth\nElm\tYork\t1\tsouth\nOak\tYork\t1\tsouth\nOak\tYork\t1\tnorth\n",
    }
  })
}

test "a # that begins an entry isn't escaped in the index or in a message" with scenarios {
  with_tool(() => {
    write_file("flats", file_of(["#1,Elm,#York,state", "#2,Oak,#York,state"]))
    expect run_command("where t0 flats") == CommandResult { stdout: "#York\t2\tflats\n" }
    expect run_command("merge flats -o out --max-entries 1 --keep-together t0")
      == CommandResult { stderr: too_large(1, 2, "#York") }
  })
}

test "where matches the model" (seed: u32) with scenarios {
  with_tool(() => {
    var rng = random.new(seed)
    shape = model.random_shape(edit rng)
    files = List.filled_by(3, _ => model.random_records(edit rng, shape, 8))
    for i, records in files {
      deleted = model.random_records(edit rng, shape, 3)
      write_file("in{i}", format.encode(model.registry_of(shape, records, deleted)))
    }

    named = List.filled_by(1 + rng.below(4), _ => rng.below(files.size))
    for pool in 0..shape.size {
      result = run_command("where t{pool} {named.map(i => "in{i}").join(" ")}")
      if not model.leads_to(shape, pool) {
        expect result == refusal(2, "the records lead to no pool named t{pool}")
        continue
      }

      var stdout = ""
      for entry in model.needed(shape, files.flatten())[pool] {
        for i in named {
          count = files[i].count(record => model.entry_of(shape, pool, record) == entry)
          if count > 0 { stdout.add("{model.shown(entry, "\t")}\t{count}\tin{i}\n") }
        }
      }

      expect result == CommandResult { stdout }
    }
  })
}

test "where refuses the files that show does, before it looks for the pool" with scenarios {
  with_tool(() => {
    write_file("cut", file_of(north)[..40])
    write_file("other", format.encode(model.registry_of([[], [0]], [])))
    files = "north {each("cut", "other", "missing")}"
    refused = run_command("show {files}")
    expect refused.exit_code != 0 and refused.stdout == ""
    expect run_command("where {each("t0", "rivers")} {files}") == refused
  })
}

// ## Keeping together

fn listing_of(heading: [Str], records: [Str]) -> Text {
  "{heading.join("\n")}\n{records.join("\n").replace(",", "\t")}\n"
}

const ten_parcels: [Str] = [
  "P-1,High Street,York,private,house",
  "P-2,Fen Road,Ely,private,house",
  "P-3,Briggate,Leeds,private,shop",
  "P-4,Mill Lane,Bath,state,shop",
  "P-5,Kirkgate,Leeds,church,inn",
  "P-6,Quay,Hull,state,dock",
  "P-7,Fen Road,Ely,private,barn",
  "P-8,Briggate,Leeds,private,bank",
  "P-9,Mill Lane,Bath,private,house",
  "P-10,Kirkgate,Leeds,church,mill",
]

test "towns are kept together in order, and where says which part has each" with scenarios {
  with_tool(() => {
    write_file("all.txt", listing_of(north_heading, ten_parcels))
    options = "--max-entries 3 --keep-together towns"
    expect run_command("pack all.txt -o out {options}")
      == CommandResult { stderr: "poolmerge: too large for one part, so in parts 3 to 4: Leeds\n" }

    parts = List.filled_by(5, i => "out/part-000{i + 1}.pool")
    lines = [
      "Bath\t2\t{parts[0]}\n",
      "Ely\t2\t{parts[0]}\n",
      "Hull\t1\t{parts[1]}\n",
      "Leeds\t2\t{parts[3]}\n",
      "Leeds\t2\t{parts[2]}\n",
      "York\t1\t{parts[4]}\n",
    ]

    expect run_command("where towns {parts.reversed().join(" ")}")
      == CommandResult { stdout: lines.join("") }

    expect run_command("merge {parts[4]} {parts[0]} {parts[1]} -o again {options}")
      == CommandResult {}
    expect run_command("show again/part-0001.pool again/part-0002.pool") == CommandResult {
      stdout: listing_of(north_heading, [2, 4, 7, 9, 1, 6].map(number => ten_parcels[number - 1])),
    }

    expect run_command("merge {parts[0]} -o third --keep-together parcels")
      == refusal(2, "the records lead to no pool named parcels")

    // Nothing is said of parts that weren't saved.
    expect run_command("pack all.txt -o out {options}") == refusal(3, "out: it already exists")
  })
}

const owned_heading: [Str] = [
  "pool towns",
  "pool streets towns",
  "pool owners streets",
  "records parcels streets owners",
]

test "a parcel belongs to its own street, and not to its owner's" with scenarios {
  with_tool(() => {
    write_file("owned.txt", listing_of(owned_heading, [
      "A-1,Mill Lane,York,Abbey Trust,High Street,Bath",
      "A-2,High Street,York,Crown,Mall,London",
      "A-3,High Street,Bath,Abbey Trust,High Street,Bath",
      "A-4,Mill Lane,York,Abbey Trust,High Street,Bath",
    ]))

    expect run_command("pack owned.txt -o out --max-entries 3 --keep-together streets")
      == CommandResult {}
    expect run_command("where streets out/part-0001.pool out/part-0002.pool").stdout.lines() == [
      "High Street\tBath\t1\tout/part-0001.pool",
      "High Street\tYork\t1\tout/part-0001.pool",
      "Mill Lane\tYork\t2\tout/part-0002.pool",
    ]
  })
}

test "a record that's too large keeps its number when towns are kept together" with scenarios {
  with_tool(() => {
    write_file("owned.txt", listing_of(owned_heading, [
      "B-1,Mill Lane,York,Mill Trust,Mill Lane,York",
      "B-2,Quay,Hull,Port Trust,Quay,Hull",
      "B-3,Mill Lane,York,Port Trust,Quay,Hull",
    ]))

    expect run_command("pack owned.txt -o out --max-entries 1 --keep-together towns")
      == refusal(1, "record 3 alone needs more entries than --max-entries allows")
  })
}

test "a wrong pool is refused after a bad input, and before an output that exists" with scenarios {
  with_tool(() => {
    write_file("cut", "records r")
    write_file("empty", "records r\n")
    expect run_command("{each("pack", "merge")} cut -o out --keep-together rivers").exit_code == 1
    expect run_command("pack empty -o {each("out", "north")} --keep-together rivers")
      == refusal(2, "the records lead to no pool named rivers")
    expect read_parts("out").is_empty()
  })
}

test "a wrong pool is refused before a record that's too large" with scenarios {
  with_tool(() => {
    write_file("owned.txt", listing_of(owned_heading, ["B-1,Mill Lane,York,Port Trust,Quay,Hull"]))
    expect run_command("pack owned.txt -o whole") == CommandResult {}

    command = "{each("pack owned.txt", "merge whole/part-0001.pool")} -o out --max-entries 1"
    expect run_command("{command} --keep-together towns").exit_code == 1
    expect run_command("{command} --keep-together rivers")
      == refusal(2, "the records lead to no pool named rivers")
  })
}

// ## Notes and blank lines

const noted_lines: [Str] = [
  "# North district",
  "",
  "pool towns",
  "pool streets towns",
  "#",
  "pool owners",
  "",
  "pool descriptions",
  "records parcels streets owners descriptions",
  `# York, from surveys\may\`,
  "N-1\tHigh Street\tYork\tprivate\tFlat #2",
  "N-2\tMill Lane\tYork\tchurch\t#4 meadow",
  "",
  "",
  "# Ripon",
  "N#3\tHigh Street\tRipon\tprivate\thouse",
  "# End",
  "",
]

test "notes and blank lines may come anywhere, and aren't saved" with scenarios {
  with_tool(() => {
    ending = each("\n", "\r\n")
    write_file("north.txt", noted_lines.join(ending) + ending)
    expect run_command("pack north.txt -o whole") == CommandResult {}
    expect run_command("show whole/part-0001.pool") == CommandResult {
      stdout: listing_of(north_heading, [noted_lines[10], noted_lines[11], noted_lines[15]]),
    }

    expect run_command("pack north.txt -o out --max-entries 2 --keep-together towns")
      == CommandResult {}
    expect run_command("where towns out/part-0001.pool out/part-0002.pool")
      == CommandResult { stdout: "Ripon\t1\tout/part-0001.pool\nYork\t2\tout/part-0002.pool\n" }
  })
}

test "a line's number counts notes and blank lines" with scenarios {
  with_tool(() => {
    start = listing_of(north_heading, [noted_lines[10]])
    expect_refused_listing(
      "# North district\n\n{start}\n# Ripon\n  \n{noted_lines[15]}\n",
      11,
      "the record has too few fields",
    )
    expect_refused_listing(
      "{start}\n# Ripon is ne",
      8,
      "the line has no ending, so the listing may be cut short",
    )
    expect_refused_listing(
      "# North district\n\n# Nothing yet\n",
      4,
      "expected 'pool NAME POOL...' or 'records NAME POOL...'",
    )
  })
}

test "a note that ends with a lone carriage return is refused" with scenarios {
  with_tool(() => {
    start = "pool towns\nrecords parcels towns\n# York\r12\tYork"
    expect_refused_listing("{start}\n13\tBath\n", 3, "a note can't hold a carriage return")
    expect_refused_listing(start, 3, "the line has no ending, so the listing may be cut short")
  })
}

test "a record's number counts only records" with scenarios {
  with_tool(() => {
    write_file("owned.txt", listing_of(owned_heading, [
      "# York",
      "B-1,Mill Lane,York,Mill Trust,Mill Lane,York",
      "",
      "# Owned from Hull",
      "B-2,Mill Lane,York,Port Trust,Quay,Hull",
    ]))

    expect run_command("pack owned.txt -o out --max-entries 1")
      == refusal(1, "record 2 alone needs more entries than --max-entries allows")
  })
}

// Puts up to two before each line, and at the end. Some notes would be good lines without their #.
// Also returns the line numbers of those that copy a record with a tab, after the heading.
fn with_notes(edit rng: random.Rng, text: Str, heading_size: Int) -> (List<u8>, List<Int>) {
  lines = text.lines()
  var noted = List<u8>(), lookalikes = List<Int>()
  for at in 0..=lines.size {
    for _ in 0..rng.below(3) {
      match rng.below(3) {
        0 => {
          copied = lines[rng.below(lines.size)]
          noted.extend("#{copied}")
          if at >= heading_size and copied.has('\t') { lookalikes.push(noted.lines().size) }
        }
        1 => noted.extend(concat(["#", [0xff, '\\']]))
        else => {}
      }

      noted.extend(if rng.chance(0.5) { "\n" } else { "\r\n" })
    }

    if lines.get(at) is some(line) { noted.extend("{line}\n") }
  }

  (noted, lookalikes)
}

test "notes and blank lines change no byte of what pack saves" (seed: u32) with scenarios {
  with_tool(() => {
    var rng = random.new(seed)
    shape = model.random_shape(edit rng)
    var text = listing.heading(model.registry_of(shape, []))
    for record in model.random_records(edit rng, shape, 20) { text.add(model.line_of(record)) }
    write_file("plain.txt", text)
    (noted, lookalikes) = with_notes(edit rng, text, shape.size)
    write_file("noted.txt", noted)
    warnings = lookalikes.map(line => skipped_note("noted.txt", line)).join("")

    limit = "--max-entries {1 + rng.below(8)}"
    for i, options in ["", " {limit}", " {limit} --keep-together t0"] {
      plain = run_command("pack plain.txt -o plain{i}{options}")
      stderr = if plain.exit_code == 0 { warnings + plain.stderr } else { plain.stderr }
      expect run_command("pack noted.txt -o noted{i}{options}") == CommandResult { ..plain, stderr }
      for number in 1..=read_parts("plain{i}").size + 1 {
        part = "part-{number.zero_pad(4)}.pool"
        expect read_file_bytes("noted{i}/{part}") == read_file_bytes("plain{i}/{part}")
      }
    }
  })
}

// ## Warnings

test "a note that looks like a record is left out, with a warning" with scenarios {
  with_tool(() => {
    heading: [Str] = ["pool towns", "records parcels towns"]
    lines: [Str] = ["#12,York", "13,Bath", "# Surveyed in May", `\x2314,York`]
    write_file("north.txt", listing_of(heading, lines))
    expect run_command("pack north.txt -o out") == CommandResult {
      stderr: "poolmerge: north.txt: line 3: skipped a note that looks like a record\n",
    }

    expect run_command("show out/part-0001.pool")
      == CommandResult { stdout: listing_of(heading, [lines[1], lines[3]]) }

    part = "out/part-0001.pool"
    expect run_command("merge {part} ./{part} -o twice") == CommandResult {
      stderr: "poolmerge: ./{part}: repeats {part}, so its records are saved again\n",
    }

    expect run_command("show twice/part-0001.pool").stdout
      == listing_of(heading, [lines[1], lines[3], lines[1], lines[3]])
  })
}

fn skipped_note(file: Str, line: Int) -> Text {
  "poolmerge: {file}: line {line}: skipped a note that looks like a record\n"
}

test "each line with a record's fields is saved or warned of, and no other is" (seed: u32)
    with scenarios {
  with_tool(() => {
    var rng = random.new(seed)
    shape = model.random_shape(edit rng)
    width = model.width(shape, shape.size - 1)
    var lines = List<Text>(), saved = List<model.Value>(), stderr = ""
    for line in listing.heading(model.registry_of(shape, [])).lines() {
      lines.append(["#{"\t".repeat(width - 1)}", "{line}"])  // The heading can't have a record.
    }

    for record in model.random_records(edit rng, shape, 12) {
      if rng.chance(0.2) { lines.push("") }
      if rng.chance(0.4) {
        lines.push(model.line_of(record).trim_suffix("\n"))
        saved.push(record)
      } else {
        // A field's own tab is escaped, so it doesn't count. Nor does a bad escape matter.
        fields = (record + ["more"])[..width + 1 - rng.below(3)]
        lines.push("#{model.shown(fields, "\t")}{if rng.chance(0.2) { `\` } else { "" }}")
        if fields.size == width and width > 1 { stderr.add(skipped_note("./in.txt", lines.size)) }
      }
    }

    ending = if rng.chance(0.5) { "\n" } else { "\r\n" }
    write_file("in.txt", lines.join(ending) + ending)
    expect run_command("pack ./in.txt -o out") == CommandResult { stderr }
    expect read_parts("out") == [model.registry_of(shape, saved)]

    // Nothing is saved this time, so there's no warning.
    expect run_command("pack ./in.txt -o out") == refusal(3, "out: it already exists")
  })
}

// Returns the files' names for a command line, and the warnings that merging them has to give.
fn write_inputs(inputs: [Registry]) -> (Text, Text) {
  var names = "", warnings = ""
  for i, input in inputs {
    write_file("in{i}", format.encode(input))
    names.add(" ./in{i}")
    if input.records.size() > 0 and inputs[..i].find(input) is some(first) {
      warnings.add("poolmerge: ./in{i}: repeats ./in{first}, so its records are saved again\n")
    }
  }

  (names, warnings)
}

test "each input that repeats an earlier one is warned of, and no other is" (seed: u32)
    with scenarios {
  with_tool(() => {
    var rng = random.new(seed)
    shape = model.random_shape(edit rng)
    records = model.random_records(edit rng, shape, 4)
    more = model.random_records(edit rng, shape, 2)

    // These are nearly the same, and may be just the same.
    kinds = [
      model.registry_of(shape, records),
      model.registry_of(shape, records, deleted: more),
      model.registry_of(shape, records + more),
      model.registry_of(shape, more, deleted: records),
      model.registry_of(shape, records.reversed()),
      model.registry_of(shape, records + records),
      model.registry_of(shape, [], deleted: records),
    ]

    inputs = List.filled_by(1 + rng.below(12), _ => kinds[rng.below(kinds.size)])
    (names, stderr) = write_inputs(inputs)
    expect run_command("merge{names} -o out") == CommandResult { stderr }
    expect read_parts("out")
      == [model.registry_of(shape, inputs.flat_map(input => model.records_of(input)))]

    // Nothing is saved this time, so there's no warning.
    expect run_command("merge{names} -o out") == refusal(3, "out: it already exists")
  })
}
