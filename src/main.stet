// The command line and its files. The other modules use no ports.
import cli
import cores
import file_trees
import io
import parallel
import system
import ./audit { Fingerprint }
import ./format
import ./listing
import ./meaning { is_sound, is_tidy }
import ./merge
import ./pack
import ./split
import ./tables { Registry }

// Nothing is saved unless those very bytes have passed the audit, and there's no other way to
// write.
claim before save(parts, _) { audit.passes(files: parts) returned true }
claim never uses files except [io.read, save]

// Merges files whose records refer to sorted pools by two-byte indexes.
data Options { command: Command }

type Command =
  | merge(files: Files, Output)      // merge pooled files
  | pack(listing: cli.File, Output)  // make pooled files from text
  | show(files: Files)               // print their records as text

type Files = List<cli.File> where it.size > 0

data Output {
  out: cli.File,                    // the folder to create
  max_entries: PoolLimit = 65_536,  // the most entries that a pool of one file may have
}

type PoolLimit = Int where 1 <= it <= format.max_entries

Options is cli.Cli { command as "COMMAND" }
Output is cli.Cli { out as "-o --out FOLDER", max_entries as "--max-entries N" }

table Trouble | exit_code: u8 {
  bad_input   | 1
  unreadable  | 2
  not_written | 3
}

data Failure { trouble: Trouble, message: Text }

fn read_file(file: cli.File) -> List<u8> {
  io.read(file.path()) catch e {
    fail Failure { trouble: :unreadable, message: "{e.unquoted()}" }
  }
}

fn bad_input(file: cli.File, problem: Str) -> Failure {
  Failure { trouble: :bad_input, message: "{file.text()}: {problem}" }
}

fn load(file: cli.File) -> Registry {
  claim if succeeds { is_sound(result) }

  contents = read_file(file)
  format.decode(contents) catch damage { fail bad_input(file, damage.message) }
}

fn load_all(files: Files) -> List<Registry> {
  claim if succeeds {
    result.size == files.size and merge.can_merge(result, result[0])
  }

  inputs = cores.map(files, file => load(file))
  if inputs.find_where(input => not input.has_layout_of(inputs[0])) is some(odd) {
    fail bad_input(files[odd], "its pools or columns differ from those of {files[0].text()}")
  }

  inputs
}

fn pack_file(file: cli.File) -> (Registry, Fingerprint) {
  claim if succeeds { is_sound(result.0) }

  contents = read_file(file)
  packed = pack.pack(contents) catch line {
    fail bad_input(file, "line {line.number}: {line.problem.message}")
  }

  (packed, audit.listing_fingerprint(contents))
}

fn show(inputs: [Registry]) {
  io.with_stdout(add => {
    add(listing.heading(inputs[0]))
    for input in inputs { listing.write_records(input, add) }
  }) catch e {
    fail Failure { trouble: :not_written, message: "the output is incomplete: {e}" }
  }
}

// The folder appears whole or not at all, so nobody can take some of the parts for all of them.
fn save(parts: [List<u8>], folder: Path) {
  options = system.TreeOptions {
    max_total_bytes: Size.largest(),
    max_entries: Size.largest(),
    mode: 0o666,
    allow_empty_target: true,
  }

  file_trees.save_tree_with(folder, options, (edit tree) => {
    for i, part in parts {
      tree.add_file("part-{(i + 1).zero_pad(4)}.pool", add => add(part))
    }
  }) catch e {
    fail Failure { trouble: :not_written, message: e.operator_message() }
  }
}

fn write_out(take registry: Registry, expected: Fingerprint, output: Output) {
  proved require is_tidy(registry)

  files = split.split(registry, output.max_entries) catch e {
    message = "record {e.record + 1} alone needs more entries than --max-entries allows"
    fail Failure { trouble: :bad_input, message }
  }

  parts = parallel.map(files, file => format.encode(file))
  if not audit.passes(parts, expected, output.max_entries) {
    panic("the output failed its last check, so nothing was written")
  }

  save(parts, output.out.path())
}

// Rows are numbered with four bytes while they're merged and split.
fn check_row_count(inputs: [Registry]) {
  rows = inputs.sum(input => input.records.size() + input.pools.sum(pool => pool.size()))
  if u32.of(rows) is none {
    message = "the input has more than 4,294,967,295 records and entries"
    fail Failure { trouble: :bad_input, message }
  }
}

fn run(command: Command) {
  match command {
    :merge(files, output) => {
      inputs = load_all(files)
      check_row_count(inputs)
      expected = audit.fingerprint(inputs)
      write_out(merge.merge(inputs), expected, output)
    }
    :pack(file, output) => {
      (packed, expected) = pack_file(file)
      inputs: List<Registry> = [packed]
      check_row_count(inputs)
      write_out(merge.merge(inputs), expected, output)
    }
    :show(files) => show(load_all(files))
  }
}

fn main() -> u8 {
  options = cli.read<Options>("poolmerge") catch e { return cli.report(e) }
  run(options.command) catch e {
    return io.report(e.trouble.exit_code, "poolmerge: {system.unquoted_line(e.message)}")
  }

  0
}
