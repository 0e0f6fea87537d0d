// These tests run the real main on a simulated machine.
import random
import server/scenarios {
  CommandResult, check_all_or_nothing, check_concurrent, read_file_bytes, run_command, write_file,
}
import ./model

const north: [Str] = ["p1,Elm,Bath,state", "p2,Oak,York,state"]
const south: [Str] = ["p3,Elm,York,church", "p4,Oak,York,state"]

fn file_of(lines: [Str]) -> List<u8> {
  format.encode(model.registry_of(model.parcels, model.values(lines)))
}

fn with_tool(scene: fn()) {
  north_file = file_of(north)
  south_file = file_of(south)
  files: [(Str, [u8])] = [("north", north_file[..]), ("south", south_file[..])]
  scenarios.run(main, autostart: false, files: files, scene)
}

fn refusal(exit_code: u8, message: Str) -> CommandResult {
  CommandResult { exit_code, stderr: "poolmerge: {message}\n" }
}

test "merge writes one file if everything fits" with scenarios {
  with_tool(() => {
    expect run_command("merge north south -o out") == CommandResult {}
    expect read_file_bytes("out/part-0001.pool") == file_of(north + south)
    expect read_file_bytes("out/part-0002.pool") is none
  })
}

test "merge splits when a pool would overflow, and each file stands alone" with scenarios {
  with_tool(() => {
    expect run_command("merge north south -o out --max-entries 2") == CommandResult {}
    expect read_file_bytes("out/part-0001.pool") == file_of([north[0], south[0]])
    expect read_file_bytes("out/part-0002.pool") == file_of([north[1], south[1]])
    expect read_file_bytes("out/part-0003.pool") is none
  })
}

fn read_parts(folder: Str) -> List<Registry> {
  var parts = List<Registry>()
  while read_file_bytes("{folder}/part-{(parts.size + 1).zero_pad(4)}.pool") is some(file) {
    parts.push(format.decode(file) catch e { panic("{e.message}") })
  }

  parts
}

test "a merge keeps every rule of the spec" (seed: u32) with scenarios {
  with_tool(() => {
    var rng = random.new(seed), all = List<model.Value>(), names = ""
    shape = model.random_shape(edit rng)
    for i in 0..=rng.below(4) {
      records = model.random_records(edit rng, shape, 8)
      deleted = model.random_records(edit rng, shape, 3)
      write_file("in{i}", format.encode(model.registry_of(shape, records, deleted)))
      names.add(" in{i}")
      all.extend(records)
    }

    limit = 1 + rng.below(8)
    result = run_command("merge{names} -o out --max-entries {limit}")
    parts = read_parts("out")
    if all.any(record => not model.fits(shape, [record], limit)) {
      expect result.exit_code == 1 and result.stderr.contains("alone needs") and parts.is_empty()
      return
    }

    expect result == CommandResult {}
    expect parts.flat_map(part => model.records_of(part)).sorted() == all.sorted()
    expect (parts.size == 1) == model.fits(shape, all, limit)
    for part in parts {
      pools = part.pools.map(pool => model.values_of(part, pool))
      expect pools == model.needed(shape, model.records_of(part))
      expect pools.all(pool => pool.size <= limit)
    }
  })
}

test "show prints the same records before a merge and after it" with scenarios {
  with_tool(() => {
    records = (north + south).join("\n").replace(",", "\t")
    stdout = "pool t0\npool t1 t0\npool t2\nrecords t3 t1 t2\n{records}\n"
    expect run_command("show north south") == CommandResult { stdout }
    expect run_command("merge north south -o out").exit_code == 0
    expect run_command("show out/part-0001.pool") == CommandResult { stdout }
  })
}

test "pack makes a file from what show prints" with scenarios {
  with_tool(() => {
    write_file("listing", run_command("show north").stdout)
    expect run_command("pack listing -o out") == CommandResult {}
    expect read_file_bytes("out/part-0001.pool") == file_of(north)

    write_file("listing", "records r\na\tb\n")
    expect run_command("pack listing -o other")
      == refusal(1, "listing: line 2: the record has too many fields")
  })
}

test "a bad input is named, and nothing is written" with scenarios {
  with_tool(() => {
    write_file("cut", file_of(north)[..40])
    write_file("other", format.encode(model.registry_of([[], [0]], [])))
    expect run_command("merge north cut -o out")
      == refusal(1, "cut: its checksum is wrong, so it's damaged or cut short")
    expect run_command("merge north other -o out")
      == refusal(1, "other: its pools or columns differ from those of north")
    expect run_command("merge north x -o out") == refusal(2, "x: no such file or folder")
    expect run_command("merge -o out").exit_code == 2
    expect run_command("merge north -o out --max-entries 65537").exit_code == 2
    expect read_file_bytes("out/part-0001.pool") is none
  })
}

test "nothing that exists is replaced" with scenarios {
  with_tool(() => {
    expect run_command("merge north -o out").exit_code == 0
    expect run_command("merge south -o out") == refusal(3, "out: it already exists")
    expect run_command("merge south -o north") == refusal(3, "north: it already exists")
    expect read_file_bytes("out/part-0001.pool") == file_of(north)
    expect read_file_bytes("north") == file_of(north)
  })
}

test "whatever fails, the output is whole or missing" with scenarios {
  with_tool(() => check_all_or_nothing("merge north south -o out --max-entries 2"))
}

test "two merges into one folder act as if one ran after the other" with scenarios {
  with_tool(() => check_concurrent("merge north -o out", "merge south -o out", busy: ["busy"]))
}
