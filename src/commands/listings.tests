// The text that `show` prints and `pack` reads.
import random
import server/scenarios { CommandResult, read_file_bytes, run_command, write_file }
import ../format
import ../listing
import ../main {
  file_of, listing_of, north, owned_heading, parcel_heading, read_parts, refusal, skipped_note,
  south, with_tool,
}
import ../model

fn expect_refused_listing(text: Str, line: Int, problem: Str) {
  write_file("parcels.txt", text)
  expect run_command("pack parcels.txt -o out") == refusal(1, "parcels.txt: line {line}: {problem}")
  expect run_command("show out/part-0001.pool").exit_code == 2
}

// ## From files to text, and back

test "show prints the same records before a merge and after it" with scenarios {
  with_tool(() => {
    records = (north + south).join("\n").replace(",", "\t")
    stdout = "pool t0\npool t1 t0\npool t2\nrecords t3 t1 t2\n{records}\n"
    expect run_command("show north south") == CommandResult { stdout }
    expect run_command("merge north south -o out").exit_code == 0
    expect run_command("show out/part-0001.pool") == CommandResult { stdout }
  })
}

test "pack makes a file from what show prints" with scenarios {
  with_tool(() => {
    write_file("listing", run_command("show north").stdout)
    expect run_command("pack listing -o out") == CommandResult {}
    expect read_file_bytes("out/part-0001.pool") == file_of(north)

    write_file("listing", "records r\na\tb\n")
    expect run_command("pack listing -o other")
      == refusal(1, "listing: line 2: the record has too many fields")
  })
}

test "records that look like notes or blank lines survive show and pack" with scenarios {
  with_tool(() => {
    file = format.encode(model.registry_of([[]], model.values(["#1", "", `\-`, " ", "#", ""])))
    write_file("odd", file)
    stdout = "records t0\n\\x231\n\\-\n\\\\-\n \n\\x23\n\\-\n"
    expect run_command("show odd") == CommandResult { stdout }

    write_file("listing", stdout)
    expect run_command("pack listing -o out") == CommandResult {}
    expect read_file_bytes("out/part-0001.pool") == file
  })
}

test "show writes each escape in one way, however it was typed" with scenarios {
  with_tool(() => {
    heading: [Str] = ["records labels"]
    write_file("labels.txt", listing_of(heading, [`\-`, `\x23 1`, `a\x5cb\x09c`, `\x41 #2`]))
    expect run_command("pack labels.txt -o out") == CommandResult {}
    expect run_command("show out/part-0001.pool")
      == CommandResult { stdout: listing_of(heading, [`\-`, `\x23 1`, `a\\b\x09c`, "A #2"]) }
  })
}

// ## Line endings

const sample_lines: [Str] = parcel_heading + [
  "N-1\tHigh Street\tYork\tprivate\tshop",
  "N-2\tMill Lane\tYork\tchurch\tmeadow",
  "N-3\tHigh Street\tRipon\tprivate\thouse",
]

test "a listing that's cut short is refused, and nothing is written" with scenarios {
  with_tool(() => {
    no_ending = "the line has no ending, so the listing may be cut short"
    expect_refused_listing(sample_lines.join("\n").trim_suffix("se"), 8, no_ending)
    expect_refused_listing(sample_lines.join("\r\n") + "\r", 8, no_ending)
    expect_refused_listing(parcel_heading.join("\n"), 5, no_ending)

    // A mistake in the last line gives way to it, but one in an earlier line comes first.
    first_record = sample_lines[..6].join("\n")
    expect_refused_listing("{first_record}\nN-2\tMill La", 7, no_ending)
    expect_refused_listing(
      "{first_record}\textra\nN-2\tMill La",
      6,
      "the record has too many fields",
    )
  })
}

test "a listing's lines may end in CR LF, and its last field may be empty" with scenarios {
  with_tool(() => {
    stdout = sample_lines[..7].join("\n").trim_suffix("meadow") + "\n"
    write_file("parcels.txt", stdout.replace("\n", "\r\n"))
    expect run_command("pack parcels.txt -o out") == CommandResult {}
    expect run_command("show out/part-0001.pool") == CommandResult { stdout }
  })
}

// ## Notes and blank lines

const noted_lines: [Str] = [
  "# North district",
  "",
  "pool towns",
  "pool streets towns",
  "#",
  "pool owners",
  "",
  "pool descriptions",
  "records parcels streets owners descriptions",
  `# York, from surveys\may\`,
  "N-1\tHigh Street\tYork\tprivate\tFlat #2",
  "N-2\tMill Lane\tYork\tchurch\t#4 meadow",
  "",
  "",
  "# Ripon",
  "N#3\tHigh Street\tRipon\tprivate\thouse",
  "# End",
  "",
]

test "notes and blank lines may come anywhere, and aren't saved" with scenarios {
  with_tool(() => {
    ending = each("\n", "\r\n")
    write_file("parcels.txt", noted_lines.join(ending) + ending)
    expect run_command("pack parcels.txt -o whole") == CommandResult {}
    expect run_command("show whole/part-0001.pool") == CommandResult {
      stdout: listing_of(parcel_heading, [noted_lines[10], noted_lines[11], noted_lines[15]]),
    }

    expect run_command("pack parcels.txt -o out --max-entries 2 --keep-together towns")
      == CommandResult {}
    expect run_command("where towns out/part-0001.pool out/part-0002.pool")
      == CommandResult { stdout: "Ripon\t1\tout/part-0001.pool\nYork\t2\tout/part-0002.pool\n" }
  })
}

test "a line's number counts notes and blank lines" with scenarios {
  with_tool(() => {
    start = listing_of(parcel_heading, [noted_lines[10]])
    expect_refused_listing(
      "# North district\n\n{start}\n# Ripon\n  \n{noted_lines[15]}\n",
      11,
      "the record has too few fields",
    )
    expect_refused_listing(
      "{start}\n# Ripon is ne",
      8,
      "the line has no ending, so the listing may be cut short",
    )
    expect_refused_listing(
      "# North district\n\n# Nothing yet\n",
      4,
      "expected 'pool NAME POOL...' or 'records NAME POOL...'",
    )
  })
}

test "a record's number counts only records" with scenarios {
  with_tool(() => {
    write_file("owned.txt", listing_of(owned_heading, [
      "# York",
      "B-1,Mill Lane,York,Mill Trust,Mill Lane,York",
      "",
      "# Owned from Hull",
      "B-2,Mill Lane,York,Port Trust,Quay,Hull",
    ]))

    expect run_command("pack owned.txt -o out --max-entries 1")
      == refusal(1, "record 2 alone needs more entries than --max-entries allows")
  })
}

test "a note that ends with a lone carriage return is refused" with scenarios {
  with_tool(() => {
    start = "pool towns\nrecords parcels towns\n# York\r12\tYork"
    expect_refused_listing("{start}\n13\tBath\n", 3, "a note can't hold a carriage return")
    expect_refused_listing(start, 3, "the line has no ending, so the listing may be cut short")
  })
}

// Puts up to two before each line, and at the end. Some notes would be good lines without their #.
// Also returns the line numbers of those that copy a record with a tab, after the heading.
fn with_notes(edit rng: random.Rng, text: Str, heading_size: Int) -> (List<u8>, List<Int>) {
  lines = text.lines()
  var noted = List<u8>(), lookalikes = List<Int>()
  for at in 0..=lines.size {
    for _ in 0..rng.below(3) {
      match rng.below(3) {
        0 => {
          copied = lines[rng.below(lines.size)]
          noted.extend("#{copied}")
          if at >= heading_size and copied.has('\t') { lookalikes.push(noted.lines().size) }
        }
        1 => noted.extend(concat(["#", [0xff, '\\']]))
        else => {}
      }

      noted.extend(if rng.chance(0.5) { "\n" } else { "\r\n" })
    }

    if lines.get(at) is some(line) { noted.extend("{line}\n") }
  }

  (noted, lookalikes)
}

test "notes and blank lines change no byte of what pack saves" (seed: u32) with scenarios {
  with_tool(() => {
    var rng = random.new(seed)
    shape = model.random_shape(edit rng)
    var text = listing.heading(model.registry_of(shape, []))
    for record in model.random_records(edit rng, shape, 20) { text.add(model.line_of(record)) }
    write_file("plain.txt", text)
    (noted, lookalikes) = with_notes(edit rng, text, shape.size)
    write_file("noted.txt", noted)
    warnings = lookalikes.map(line => skipped_note("noted.txt", line)).join("")

    limit = "--max-entries {1 + rng.below(8)}"
    for i, options in ["", " {limit}", " {limit} --keep-together t0"] {
      plain = run_command("pack plain.txt -o plain{i}{options}")
      stderr = if plain.exit_code == 0 { warnings + plain.stderr } else { plain.stderr }
      expect run_command("pack noted.txt -o noted{i}{options}") == CommandResult { ..plain, stderr }
      for number in 1..=read_parts("plain{i}").size + 1 {
        part = "part-{number.zero_pad(4)}.pool"
        expect read_file_bytes("noted{i}/{part}") == read_file_bytes("plain{i}/{part}")
      }
    }
  })
}
