// The tests in commands/ run the real main on a simulated machine. This has the helpers that they
// share.
import server/scenarios { CommandResult, read_file_bytes, write_file }
import ./model

// ## Running the tool

pub const north: [Str] = ["p1,Elm,Bath,state", "p2,Oak,York,state"]
pub const south: [Str] = ["p3,Elm,York,church", "p4,Oak,York,state"]

pub fn file_of(lines: [Str]) -> List<u8> { format.encode(model.district(lines)) }

// The machine starts with the pooled files "north" and "south".
pub fn with_tool(scene: fn()) {
  north_file = file_of(north)
  south_file = file_of(south)
  files: [(Str, [u8])] = [("north", north_file[..]), ("south", south_file[..])]
  scenarios.run(main, autostart: false, files: files, scene)
}

pub fn read_parts(folder: Str) -> List<Registry> {
  var parts = List<Registry>()
  while read_file_bytes("{folder}/part-{(parts.size + 1).zero_pad(4)}.pool") is some(file) {
    parts.push(format.decode(file) catch e { panic("{e.message}") })
  }

  parts
}

// Returns the files' names for a command line, and the warnings that merging them has to give.
pub fn write_inputs(inputs: [Registry]) -> (Text, Text) {
  var names = "", warnings = ""
  for i, input in inputs {
    write_file("in{i}", format.encode(input))
    names.add(" ./in{i}")
    if input.records.size() > 0 and inputs[..i].find(input) is some(first) {
      warnings.add("poolmerge: ./in{i}: repeats ./in{first}, so its records are saved again\n")
    }
  }

  (names, warnings)
}

// ## Listings

pub const parcel_heading: [Str] = [
  "pool towns",
  "pool streets towns",
  "pool owners",
  "pool descriptions",
  "records parcels streets owners descriptions",
]

pub const owned_heading: [Str] = [
  "pool towns",
  "pool streets towns",
  "pool owners streets",
  "records parcels streets owners",
]

// A comma in a record stands for a tab.
pub fn listing_of(heading: [Str], records: [Str]) -> Text {
  "{heading.join("\n")}\n{records.join("\n").replace(",", "\t")}\n"
}

// ## Messages

pub fn refusal(exit_code: u8, message: Str) -> CommandResult {
  CommandResult { exit_code, stderr: "poolmerge: {message}\n" }
}

pub fn too_large(first: Int, last: Int, fields: Str) -> Text {
  "poolmerge: too large for one part, so in parts {first} to {last}: {fields}\n"
}

pub fn skipped_note(file: Str, line: Int) -> Text {
  "poolmerge: {file}: line {line}: skipped a note that looks like a record\n"
}

// ## Tests that need no machine

test "records and entries are counted together, through all the inputs" {
  // Each has two records, two towns, two streets and one category.
  inputs = List.filled(2, model.district(north))
  expect check_row_count(inputs, 14) succeeds
  expect check_row_count(inputs, 13) fails Failure {
    trouble: :bad_input,
    message: "the input has more than 13 records and entries",
  }
}
