// The command line and its files. The other modules use no ports.
import cli
import cores
import file_trees
import io
import system
import ./atlas { LargeEntry }
import ./audit { Fingerprint }
import ./format
import ./index { Index }
import ./listing
import ./output { PoolLimit, are_good_inputs, is_output }
import ./pack { Packed }
import ./repeats
import ./routes { Route }
import ./tables { Registry }

// What's saved is right for this command line, in the folder that it names.
claim before save(parts, folder) {
  any cli.read<Options>(_, _, _, _, _) returned options {
    match options.command {
      :merge(files, target) => folder == target.out.path() and is_merge_of(parts, files, target)
      :pack(file, target) => folder == target.out.path() and is_pack_of(parts, file, target)
      :show(_) | :locate(_, _) => false
    }
  }
}

// There's no other way to write.
claim never uses files except [io.read, save]

// The parts keep the rules of the spec for what these files hold, and passed the audit against it.
spec fn is_merge_of(parts: [List<u8>], files: [cli.File], target: Output) -> Bool {
  any load_all(named) returned inputs {
    named == files
      and is_asked_for(parts, inputs, target)
      and any audit.fingerprint(of) returned expected {
        of == inputs and audit.passes(parts, expected, target.max_entries) returned true
      }
  }
}

// The listing doesn't stop inside a line. The parts keep the rules for what was packed, and passed
// the audit against the listing's text.
spec fn is_pack_of(parts: [List<u8>], file: cli.File, target: Output) -> Bool {
  any io.read(path, _) returned text {
    path == file.path()
      and text.last() == '\n'
      and (any pack.pack(listed) returned packed {
        listed == text and is_asked_for(parts, [packed.registry], target)
      })
      and any audit.listing_fingerprint(listed) returned expected {
        listed == text and audit.passes(parts, expected, target.max_entries) returned true
      }
  }
}

// The parts are an output for these options. A pool to keep together has to have been found.
spec fn is_asked_for(parts: [List<u8>], inputs: [Registry], target: Output) -> Bool {
  match target.keep_together {
    none => is_output(parts, inputs, target.max_entries, none)
    some(pool) => any routes.find(layout, name) returned route {
      inputs.first() == layout
        and name == pool
        and route is not none
        and is_output(parts, inputs, target.max_entries, route)
    }
  }
}

// Merges files whose records refer to sorted pools by two-byte indexes.
data Options { command: Command }

type Command =
  | merge(files: Files, Output)       // merge pooled files
  | pack(listing: cli.File, Output)   // make pooled files from text
  | show(files: Files)                // print their records as text
  | locate(pool: Text, files: Files)  // print which files have each entry's records

type Files = List<cli.File> where it.size > 0

data Output {
  out: cli.File,                    // the folder to create
  max_entries: PoolLimit = 65_536,  // the most entries that a pool of one file may have
  keep_together: Text?,             // keep the records of each of this pool's entries in one part
}

Options is cli.Cli { command as "COMMAND" }
Command is cli.Cli { locate as "where" }

Output is cli.Cli {
  out as "-o --out FOLDER",
  max_entries as "--max-entries N",
  keep_together as "--keep-together POOL"
}

table Trouble  | exit_code: u8 {
  bad_input    | 1
  unreadable   | 2
  no_such_pool | 2
  not_written  | 3
}

data Failure { trouble: Trouble, message: Text }

fn read_file(file: cli.File) -> List<u8> {
  io.read(file.path()) catch e {
    fail Failure { trouble: :unreadable, message: "{e.unquoted()}" }
  }
}

fn bad_input(file: cli.File, problem: Str) -> Failure {
  Failure { trouble: :bad_input, message: "{file.text()}: {problem}" }
}

spec fn is_read_from(registry: Registry, file: cli.File) -> Bool {
  any io.read(path, _) returned contents {
    path == file.path() and format.decode(contents) returned registry
  }
}

fn load(file: cli.File) -> Registry {
  claim if succeeds { format.is_valid(result) and is_read_from(result, file) }

  contents = read_file(file)
  format.decode(contents) catch damage { fail bad_input(file, damage.message) }
}

fn load_all(files: Files) -> List<Registry> {
  claim if succeeds { result.size == files.size and are_good_inputs(result) }
  claim if succeeds {
    every i, file in files { is_read_from(result[i], file) }
  }

  inputs = cores.map(files, file => load(file))
  if inputs.find_where(input => not input.has_layout_of(inputs[0])) is some(odd) {
    fail bad_input(files[odd], "its pools or columns differ from those of {files[0].text()}")
  }

  inputs
}

// What `merge` or `pack` has read, and the fingerprint that the parts have to match.
data Source { inputs: List<Registry>, expected: Fingerprint, warnings: List<Warning> }

type Warning =
  | repeat(file: read cli.File, first: read cli.File)
  | lookalike(file: read cli.File, line: Int)
  | large_entry(LargeEntry)

fn read_pooled_files(files: Files) -> Source {
  inputs = load_all(files)
  expected = audit.fingerprint(inputs)
  warnings =
    repeats.find(inputs).map(found => Warning.repeat(files[found.input], files[found.first]))
  Source { inputs, expected, warnings }
}

fn read_listing(file: cli.File) -> Source {
  claim if succeeds { are_good_inputs(result.inputs) }

  contents = read_file(file)
  Packed { registry, lookalikes } = pack.pack(contents) catch line {
    fail bad_input(file, "line {line.number}: {line.problem.message}")
  }

  Source {
    inputs: [registry],
    expected: audit.listing_fingerprint(contents),
    warnings: lookalikes.map(line => Warning.lookalike(file, line)),
  }
}

fn route_to(pool: Str, layout: Registry) -> Route {
  routes.find(layout, pool) else fail Failure {
    trouble: :no_such_pool,
    message: "the records lead to no pool named {pool}",
  }
}

fn incomplete(problem: io.Error) -> Failure {
  Failure { trouble: :not_written, message: "the output is incomplete: {problem}" }
}

fn show(inputs: [Registry]) {
  io.with_stdout(add => {
    add(listing.heading(inputs[0]))
    for input in inputs { listing.write_records(input, add) }
  }) catch e {
    fail incomplete(e)
  }
}

fn print_index(pool: Str, files: Files) {
  inputs = load_all(files)
  check_row_count(inputs)
  route = route_to(pool, inputs[0])
  names = files.map(file => system.raw_name_bytes(file.text()))
  found = Index.new(inputs, route)
  io.with_stdout(add => found.write(names, add)) catch e { fail incomplete(e) }
}

// The folder appears whole or not at all, so nobody can take some of the parts for all of them.
fn save(parts: [List<u8>], folder: Path) {
  // It's synced, nothing is replaced, and no failure is hidden.
  claim if succeeds { file_trees.save_tree_with(folder, _, _) returned _ }
  claim before file_trees.save_tree_with(_, given, _) {
    given.durable and not given.replace_target and not given.allow_empty_target
  }

  claim never uses files except [file_trees.save_tree_with, file_trees.TreeWriter.add_file]

  options = system.TreeOptions {
    max_total_bytes: Size.largest(),
    max_entries: Size.largest(),
    mode: 0o666,
  }

  file_trees.save_tree_with(folder, options, (edit tree) => {
    for i, part in parts {
      tree.add_file("part-{(i + 1).zero_pad(4)}.pool", add => add(part))
    }
  }) catch e {
    // The library's own message for this has only the last part of the path.
    is_taken = e.code == "exists"
    message = if is_taken { io.error(folder, :exists).unquoted() } else { e.operator_message() }
    fail Failure { trouble: :not_written, message }
  }
}

// Refuses what can't be merged with these options.
fn make_audited_parts(
  take inputs: List<Registry>,
  expected: Fingerprint,
  target: Output,
) -> (List<List<u8>>, List<LargeEntry>) {
  proved require are_good_inputs(inputs)

  check_row_count(inputs)
  route = target.keep_together.map(pool => route_to(pool, inputs[0]))
  (parts, large_entries) = output.make_parts(inputs, target.max_entries, route) catch e {
    message = "record {e.record + 1} alone needs more entries than --max-entries allows"
    fail Failure { trouble: :bad_input, message }
  }

  if not audit.passes(parts, expected, target.max_entries) {
    panic("the output failed its last check, so nothing was written")
  }

  (parts, large_entries)
}

// The output is saved by now, so the run has succeeded even if this can't be written.
fn warn(warning: Warning) {
  match warning {
    :repeat(file, first) => {
      warn_about(file, "repeats {first.text()}, so its records are saved again")
    }
    :lookalike(file, line) => {
      warn_about(file, "line {line}: skipped a note that looks like a record")
    }

    // A log would shorten the fields, or escape them otherwise than `show`, which leaves no tab in
    // one.
    :large_entry(LargeEntry { fields, first_file, last_file }) => {
      start = "poolmerge: too large for one part, so in parts {first_file} to {last_file}: "
      _ = Stderr.write(concat([start, fields.replace("\t", ", "), "\n"]))
    }
  }
}

fn warn_about(file: cli.File, message: Str) {
  io.print_error("poolmerge: {system.unquoted_line("{file.text()}: {message}")}")
}

// This is all that `merge` and `pack` do once they've read their input.
fn merge_and_save(take source: Source, target: Output) {
  proved require are_good_inputs(source.inputs)

  Source { inputs, expected, warnings } = take source
  (parts, large_entries) = make_audited_parts(inputs, expected, target)
  save(parts, target.out.path())
  for warning in warnings { warn(warning) }
  for entry in take large_entries { warn(:large_entry(entry)) }
}

// Rows are numbered with four bytes while they're merged and split.
fn check_row_count(inputs: [Registry], most: Int = u32.max_value()) {
  rows = inputs.sum(input => input.records.size() + input.pools.sum(pool => pool.size()))
  if rows > most {
    message = "the input has more than {most.with_commas()} records and entries"
    fail Failure { trouble: :bad_input, message }
  }
}

fn run(command: Command) {
  // A warning comes only once the output is saved, so it can't change what's saved.
  claim before Stderr.write(_) { save returned _ }

  match command {
    :merge(files, target) => merge_and_save(read_pooled_files(files), target)
    :pack(file, target) => merge_and_save(read_listing(file), target)
    :show(files) => show(load_all(files))
    :locate(pool, files) => print_index(pool, files)
  }
}

fn main() -> u8 {
  // If `merge` or `pack` reports success, its output was saved.
  claim result != 0
    or save returned _
    or not any cli.read<Options>(_, _, _, _, _) returned options {
      options.command is :merge(_, _) | :pack(_, _)
    }

  // Once it's saved, the exit code is 0, whatever becomes of the warnings.
  claim if save returned _ { result == 0 }

  options = cli.read<Options>("poolmerge") catch e { return cli.report(e) }
  run(options.command) catch e {
    return io.report(e.trouble.exit_code, "poolmerge: {system.unquoted_line(e.message)}")
  }

  0
}
