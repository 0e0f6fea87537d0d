// `where` and `--keep-together`.
import random
import server/scenarios { CommandResult, run_command, write_file }
import ../format
import ../main {
  file_of, listing_of, north, owned_heading, parcel_heading, read_parts, refusal, too_large,
  with_tool,
}
import ../model

// ## The index

test "where counts each entry's records in each file, in the pool's order" with scenarios {
  with_tool(() => {
    expect run_command("where t0 south ./north south") == CommandResult {
      stdout: "Bath\t1\t./north\nYork\t2\tsouth\nYork\t1\t./north\nYork\t2\tsouth\n",
    }

    expect run_command("where t1 south north") == CommandResult {
      stdout: "Elm\tBath\t1\tnorth\nElm\tYork\t1\tsouth\nOak\tYork\t1\tsouth\nOak\tYork\t1\tnorth\n",
    }
  })
}

test "a # that begins an entry isn't escaped in the index or in a message" with scenarios {
  with_tool(() => {
    write_file("flats", file_of(["#1,Elm,#York,state", "#2,Oak,#York,state"]))
    expect run_command("where t0 flats") == CommandResult { stdout: "#York\t2\tflats\n" }
    expect run_command("merge flats -o out --max-entries 1 --keep-together t0")
      == CommandResult { stderr: too_large(1, 2, "#York") }
  })
}

test "where matches the model" (seed: u32) with scenarios {
  with_tool(() => {
    var rng = random.new(seed)
    shape = model.random_shape(edit rng)
    files = List.filled_by(3, _ => model.random_records(edit rng, shape, 8))
    for i, records in files {
      deleted = model.random_records(edit rng, shape, 3)
      write_file("in{i}", format.encode(model.registry_of(shape, records, deleted)))
    }

    named = List.filled_by(1 + rng.below(4), _ => rng.below(files.size))
    for pool in 0..shape.size {
      result = run_command("where t{pool} {named.map(i => "in{i}").join(" ")}")
      if not model.leads_to(shape, pool) {
        expect result == refusal(2, "the records lead to no pool named t{pool}")
        continue
      }

      var stdout = ""
      for entry in model.needed(shape, files.flatten())[pool] {
        for i in named {
          count = files[i].count(record => model.entry_of(shape, pool, record) == entry)
          if count > 0 { stdout.add("{model.shown(entry, "\t")}\t{count}\tin{i}\n") }
        }
      }

      expect result == CommandResult { stdout }
    }
  })
}

test "where refuses the files that show does, before it looks for the pool" with scenarios {
  with_tool(() => {
    write_file("cut", file_of(north)[..40])
    write_file("other", format.encode(model.registry_of([[], [0]], [])))
    files = "north {each("cut", "other", "missing")}"
    refused = run_command("show {files}")
    expect refused.exit_code != 0 and refused.stdout == ""
    expect run_command("where {each("t0", "rivers")} {files}") == refused
  })
}

// ## Keeping together

const ten_parcels: [Str] = [
  "P-1,High Street,York,private,house",
  "P-2,Fen Road,Ely,private,house",
  "P-3,Briggate,Leeds,private,shop",
  "P-4,Mill Lane,Bath,state,shop",
  "P-5,Kirkgate,Leeds,church,inn",
  "P-6,Quay,Hull,state,dock",
  "P-7,Fen Road,Ely,private,barn",
  "P-8,Briggate,Leeds,private,bank",
  "P-9,Mill Lane,Bath,private,house",
  "P-10,Kirkgate,Leeds,church,mill",
]

test "towns are kept together in order, and where says which part has each" with scenarios {
  with_tool(() => {
    write_file("all.txt", listing_of(parcel_heading, ten_parcels))
    options = "--max-entries 3 --keep-together towns"
    expect run_command("pack all.txt -o out {options}")
      == CommandResult { stderr: "poolmerge: too large for one part, so in parts 3 to 4: Leeds\n" }

    parts = List.filled_by(5, i => "out/part-000{i + 1}.pool")
    lines = [
      "Bath\t2\t{parts[0]}\n",
      "Ely\t2\t{parts[0]}\n",
      "Hull\t1\t{parts[1]}\n",
      "Leeds\t2\t{parts[3]}\n",
      "Leeds\t2\t{parts[2]}\n",
      "York\t1\t{parts[4]}\n",
    ]

    expect run_command("where towns {parts.reversed().join(" ")}")
      == CommandResult { stdout: lines.join("") }

    expect run_command("merge {parts[4]} {parts[0]} {parts[1]} -o again {options}")
      == CommandResult {}
    expect run_command("show again/part-0001.pool again/part-0002.pool") == CommandResult {
      stdout: listing_of(parcel_heading, [2, 4, 7, 9, 1, 6].map(number => ten_parcels[number - 1])),
    }

    expect run_command("merge {parts[0]} -o third --keep-together parcels")
      == refusal(2, "the records lead to no pool named parcels")

    // Nothing is said of parts that weren't saved.
    expect run_command("pack all.txt -o out {options}") == refusal(3, "out: it already exists")
  })
}

test "a parcel belongs to its own street, and not to its owner's" with scenarios {
  with_tool(() => {
    write_file("owned.txt", listing_of(owned_heading, [
      "A-1,Mill Lane,York,Abbey Trust,High Street,Bath",
      "A-2,High Street,York,Crown,Mall,London",
      "A-3,High Street,Bath,Abbey Trust,High Street,Bath",
      "A-4,Mill Lane,York,Abbey Trust,High Street,Bath",
    ]))

    expect run_command("pack owned.txt -o out --max-entries 3 --keep-together streets")
      == CommandResult {}
    expect run_command("where streets out/part-0001.pool out/part-0002.pool").stdout.lines() == [
      "High Street\tBath\t1\tout/part-0001.pool",
      "High Street\tYork\t1\tout/part-0001.pool",
      "Mill Lane\tYork\t2\tout/part-0002.pool",
    ]
  })
}

// ## Refusals

test "a record that's too large keeps its number when towns are kept together" with scenarios {
  with_tool(() => {
    write_file("owned.txt", listing_of(owned_heading, [
      "B-1,Mill Lane,York,Mill Trust,Mill Lane,York",
      "B-2,Quay,Hull,Port Trust,Quay,Hull",
      "B-3,Mill Lane,York,Port Trust,Quay,Hull",
    ]))

    expect run_command("pack owned.txt -o out --max-entries 1 --keep-together towns")
      == refusal(1, "record 3 alone needs more entries than --max-entries allows")
  })
}

test "a wrong pool is refused after a bad input, and before an output that exists" with scenarios {
  with_tool(() => {
    write_file("cut", "records r")
    write_file("empty", "records r\n")
    expect run_command("{each("pack", "merge")} cut -o out --keep-together rivers").exit_code == 1
    expect run_command("pack empty -o {each("out", "north")} --keep-together rivers")
      == refusal(2, "the records lead to no pool named rivers")
    expect read_parts("out").is_empty()
  })
}

test "a wrong pool is refused before a record that's too large" with scenarios {
  with_tool(() => {
    write_file("owned.txt", listing_of(owned_heading, ["B-1,Mill Lane,York,Port Trust,Quay,Hull"]))
    expect run_command("pack owned.txt -o whole") == CommandResult {}

    command = "{each("pack owned.txt", "merge whole/part-0001.pool")} -o out --max-entries 1"
    expect run_command("{command} --keep-together towns").exit_code == 1
    expect run_command("{command} --keep-together rivers")
      == refusal(2, "the records lead to no pool named rivers")
  })
}
