// The warnings about an input that may not be what was meant.
import random
import server/scenarios { CommandResult, read_file_bytes, run_command, write_file }
import ../listing
import ../main {
  file_of, listing_of, north, read_parts, refusal, skipped_note, with_tool, write_inputs,
}
import ../model

// ## Notes that look like records

test "a note that looks like a record is left out, with a warning" with scenarios {
  with_tool(() => {
    heading: [Str] = ["pool towns", "records parcels towns"]
    lines: [Str] = ["#12,York", "13,Bath", "# Surveyed in May", `\x2314,York`]
    write_file("parcels.txt", listing_of(heading, lines))
    expect run_command("pack parcels.txt -o out") == CommandResult {
      stderr: "poolmerge: parcels.txt: line 3: skipped a note that looks like a record\n",
    }

    expect run_command("show out/part-0001.pool")
      == CommandResult { stdout: listing_of(heading, [lines[1], lines[3]]) }
  })
}

test "each line with a record's fields is saved or warned of, and no other is" (seed: u32)
    with scenarios {
  with_tool(() => {
    var rng = random.new(seed)
    shape = model.random_shape(edit rng)
    width = model.width(shape, shape.size - 1)
    var lines = List<Text>(), saved = List<model.Value>(), stderr = ""
    for line in listing.heading(model.registry_of(shape, [])).lines() {
      lines.append(["#{"\t".repeat(width - 1)}", "{line}"])  // The heading can't have a record.
    }

    for record in model.random_records(edit rng, shape, 12) {
      if rng.chance(0.2) { lines.push("") }
      if rng.chance(0.4) {
        lines.push(model.line_of(record).trim_suffix("\n"))
        saved.push(record)
      } else {
        // A field's own tab is escaped, so it doesn't count. Nor does a bad escape matter.
        fields = (record + ["more"])[..width + 1 - rng.below(3)]
        lines.push("#{model.shown(fields, "\t")}{if rng.chance(0.2) { `\` } else { "" }}")
        if fields.size == width and width > 1 { stderr.add(skipped_note("./in.txt", lines.size)) }
      }
    }

    ending = if rng.chance(0.5) { "\n" } else { "\r\n" }
    write_file("in.txt", lines.join(ending) + ending)
    expect run_command("pack ./in.txt -o out") == CommandResult { stderr }
    expect read_parts("out") == [model.registry_of(shape, saved)]

    // Nothing is saved this time, so there's no warning.
    expect run_command("pack ./in.txt -o out") == refusal(3, "out: it already exists")
  })
}

// ## Repeated inputs

test "a file that's named twice gives its records twice, with a warning" with scenarios {
  with_tool(() => {
    expect run_command("merge north ./north -o out") == CommandResult {
      stderr: "poolmerge: ./north: repeats north, so its records are saved again\n",
    }

    expect read_file_bytes("out/part-0001.pool") == file_of(north + north)
  })
}

test "a part that's merged with itself gives its records twice, with a warning" with scenarios {
  with_tool(() => {
    heading: [Str] = ["pool towns", "records parcels towns"]
    lines: [Str] = ["13,Bath", `\x2314,York`]
    write_file("parcels.txt", listing_of(heading, lines))
    expect run_command("pack parcels.txt -o out") == CommandResult {}

    part = "out/part-0001.pool"
    expect run_command("merge {part} ./{part} -o twice") == CommandResult {
      stderr: "poolmerge: ./{part}: repeats {part}, so its records are saved again\n",
    }

    expect run_command("show twice/part-0001.pool").stdout == listing_of(heading, lines + lines)
  })
}

test "each input that repeats an earlier one is warned of, and no other is" (seed: u32)
    with scenarios {
  with_tool(() => {
    var rng = random.new(seed)
    shape = model.random_shape(edit rng)
    records = model.random_records(edit rng, shape, 4)
    more = model.random_records(edit rng, shape, 2)

    // These are nearly the same, and may be just the same.
    kinds = [
      model.registry_of(shape, records),
      model.registry_of(shape, records, deleted: more),
      model.registry_of(shape, records + more),
      model.registry_of(shape, more, deleted: records),
      model.registry_of(shape, records.reversed()),
      model.registry_of(shape, records + records),
      model.registry_of(shape, [], deleted: records),
    ]

    inputs = List.filled_by(1 + rng.below(12), _ => kinds[rng.below(kinds.size)])
    (names, stderr) = write_inputs(inputs)
    expect run_command("merge{names} -o out") == CommandResult { stderr }
    expect read_parts("out")
      == [model.registry_of(shape, inputs.flat_map(input => model.records_of(input)))]

    // Nothing is saved this time, so there's no warning.
    expect run_command("merge{names} -o out") == refusal(3, "out: it already exists")
  })
}
