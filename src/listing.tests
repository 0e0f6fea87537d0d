import ./model

// Returns all that `show` prints for one file.
pub fn listed(registry: Registry) -> List<u8> {
  var text = heading(registry).into_bytes()
  write_records(registry, piece => text.extend(piece))
  text
}

test "a listing has the layout, and then each record's values" {
  registry = model.district(["p2,Oak,York,", "p1,É\t\\,Bath\n,x"])
  expect listed(registry).utf8_lossy().lines() == [
    "pool t0",
    "pool t1 t0",
    "pool t2",
    "records t3 t1 t2",
    "p2\tOak\tYork\t",
    "p1\tÉ\\x09\\\\\tBath\\x0a\tx",
  ]
}

test "a # is escaped only where it would begin a line" {
  registry = model.district(["##1\t,#a,#,", "p#2,a,b,#", ",#,#,#"])
  expect listed(registry).utf8_lossy().lines()[4..] == [
    "\\x23#1\\x09\t#a\t#\t",
    "p#2\ta\tb\t#",
    "\t#\t#\t#",
  ]
}
