// The output is there whole or not at all, and nothing that exists is changed.
import file_details
import io
import sim
import server/scenarios {
  CommandResult, check_all_or_nothing, check_concurrent, main_host, read_file_bytes, run_command,
  write_file,
}
import ../main { file_of, north, refusal, with_tool }

// ## A name that's taken

test "nothing that exists is replaced" with scenarios {
  with_tool(() => {
    expect run_command("merge north -o out").exit_code == 0
    expect run_command("merge south -o out") == refusal(3, "out: it already exists")
    expect run_command("merge south -o north") == refusal(3, "north: it already exists")
    expect read_file_bytes("out/part-0001.pool") == file_of(north)
    expect read_file_bytes("north") == file_of(north)
  })
}

test "an output that exists is named as it was typed" with scenarios {
  with_tool(() => {
    write_file("national/notes.txt", "one folder a year\n")
    expect run_command("merge north -o national/2026") == CommandResult {}
    part = "national/2026/part-0001.pool"
    typed = each("national/2026", "national/2026/", "./national//2026", "/here/national/2026", part)
    expect run_command("merge {part} {part} -o {typed}") == refusal(3, "{typed}: it already exists")
    expect read_file_bytes(part) == file_of(north)
  })
}

type Thing = empty_folder | full_folder | file | pipe | link_to_folder | broken_link

// Makes national/2026. A file or a folder gets a group that isn't the program's own.
fn prepare(thing: Thing) {
  main_host().run_function(() => {
    path: Path = "national/2026"
    match thing {
      :empty_folder | :full_folder => file_details.make_folder(path, 0o700)
      :file => io.save_new(path, "mine")
      :pipe => file_details.make_pipe(path, 0o600)
      :link_to_folder => file_details.make_symlink("empty", path)
      :broken_link => file_details.make_symlink("nowhere", path)
    }

    if thing is :full_folder { io.save_new("{path}/notes", "mine") }
    if thing is :empty_folder | :full_folder | :file {
      file_details.chown(path, none, 100)
      file_details.chmod(path, 0o2770)
    }
  })
}

data Listed { name: Text, inode: Int, user: Int, group: Int, mode: Int, size: Int }

// Everything in national/, at any depth.
fn survey() -> List<Listed> {
  main_host().run_function(() => {
    io.walk("national", enter: _ => true).map(entry => {
      found = file_details.metadata(entry.path, follow: false) else panic("it was just listed")
      Listed {
        name: entry.name,
        inode: found.inode,
        user: found.user,
        group: found.group,
        mode: found.mode,
        size: found.size,
      }
    })
  })
}

fn with_national_folder(scene: fn()) {
  with_tool(() => {
    write_file("listing", "records r\na\n")
    main_host().run_function(() => io.make_folders("national/empty"))
    scene()
  })
}

fn already_exists() -> CommandResult { refusal(3, "national/2026: it already exists") }

test "whatever has the output's name stays as it was, with nothing beside it" with scenarios {
  with_national_folder(() => {
    prepare(each(Thing.all))
    before = survey()
    command = each("merge north south", "merge north south --max-entries 2", "pack listing")
    expect run_command("{command} -o national/2026") == already_exists()
    expect survey() == before
  })
}

// ## Races and failures

test "a folder that's made at any moment of a run isn't replaced" with scenarios {
  with_national_folder(() => {
    last = 80
    operation = each(1..=last)
    (run, made) = sim.pause_at_file_operation(
      operation,
      1m,
      () => run_command("merge north -o national/2026"),
      _ => {
        if survey().any(entry => entry.name == "2026") { return none }  // The run came first.
        prepare(:empty_folder)
        survey().filter(entry => not entry.name.starts_with(".partial-tree-of-"))
      },
    )

    if operation == last { expect made is none }  // So no operation was left out.
    if made is some(some(before)) {
      expect run == already_exists() and survey() == before
    } else {
      expect run == CommandResult {}
      expect read_file_bytes("national/2026/part-0001.pool") == file_of(north)
    }
  })
}

test "two merges into one folder act as if one ran after the other" with scenarios {
  with_tool(() => check_concurrent("merge north -o out", "merge south -o out", busy: ["busy"]))
}

test "whatever fails, the output is whole or missing" with scenarios {
  option = each("", " --keep-together t0")
  with_tool(() => check_all_or_nothing("merge north south -o out --max-entries 2{option}"))
}
