// These tests run the real main on a simulated machine.
import codec
import random
import server/scenarios {
  CommandResult, check_concurrent, main_host, read_file, read_file_bytes, run_command, write_file,
}
import ./audit
import ./sketches { Integer, Part, Sketch }

fn with_tool(scene: fn()) {
  scenarios.run(
    main,
    autostart: false,
    files: [("a", `record r { n: u8 in 1..2 }`), ("b", `record r { m: u16be }`)],
    scene,
  )
}

fn refusal(exit_code: u8, message: Str) -> CommandResult {
  CommandResult { exit_code, stderr: "boundary-cases: {message}\n" }
}

test "it writes the files and both lists" with scenarios {
  with_tool(() => {
    stdout =
      "Files: 2 valid, 4 faulty\nRules tested: 3 of 3\nBoundaries and faults without a file: 0\n"
    expect run_command("a out") == CommandResult { stdout }
    expect read_file_bytes("out/2-valid.bin") is some([2])
    expect read_file_bytes("out/4-faulty-r.n.range.bin") is some([3])
    expect read_file("out/expected.tsv")?.lines().size == 7
    expect read_file("out/uncovered.tsv") == "kind\tuntested\treason\n"
  })
}

test "each exit code" with scenarios {
  with_tool(() => {
    write_file("bad", "record r \{\n  n: u7\n}")
    expect run_command("bad out") == refusal(1, "bad:2:6: `u7` isn't a record that's defined above")
    expect run_command("gone out") == refusal(2, "\"gone\": no such file or folder")
    expect run_command("a out --max-bytes 0").exit_code == 2

    small = run_command("b out --max-bytes 1")
    expect small.exit_code == 1 and small.stderr.contains("no valid file was found")
    expect run_command("a out") == refusal(2, "out isn't empty")
  })
}

test "two runs never mix their sets" with scenarios {
  with_tool(() => check_concurrent("a out", "b out"))
}

test "whatever fails, a folder with expected.tsv has the whole set" with scenarios {
  with_tool(() => {
    expect run_command("a good").exit_code == 0
    simulate(() => { _ = run_command("a out") })
    expected = read_file("out/expected.tsv") else return
    expect read_file("good/expected.tsv") == expected
    expect read_file("good/uncovered.tsv") == read_file("out/uncovered.tsv")
    for line in expected.lines()[1..] {
      name = line.cut('\t').0
      expect read_file_bytes("out/{name}") == read_file_bytes("good/{name}")
    }
  })
}

fn written_files(place: Str = "out") -> audit.Folder {
  var folder = audit.Folder()
  for path in main_host().edit_disk(disk => disk.files.keys()) {
    name = path.strip_prefix("{place}/") else continue
    folder[name] = read_file_bytes(path) else panic("a file has gone")
  }

  folder
}

// Returns how many files it wrote.
fn run_and_audit(sketch: Sketch, max_bytes: Int) -> ignorable Int {
  write_file("a.layout", sketch.source())
  outcome = run_command("a.layout out --max-bytes {max_bytes}")
  folder = written_files()
  expect outcome.stdout == audit.check(sketch, max_bytes, folder)
  expect outcome.exit_code == if outcome.stdout.starts_with("Files: 0 valid") { 1 } else { 0 }
  folder.size
}

test "a plain reader agrees with all that's written for a random layout" (seed: u32)
    with scenarios {
  set_time_limit(480s)
  var rng = random.new(seed)
  sketch = sketches.random_sketch(edit rng)
  max_bytes = [300, 300, 1 + rng.below(100)][rng.below(3)]
  with_tool(() => { run_and_audit(sketch, max_bytes) })
}

// Few random layouts have a large set.
test "and for one whose files need three digits" with scenarios {
  part = Part { kind: :integer(Integer { width: 1, is_big: true, ranges: [(1, 2), (5, 6)] }) }
  sketch = Sketch {
    records: [List.filled(20, part)],
    allows_overlap: false,
    allows_trailing: false,
    is_big: [true],
  }

  with_tool(() => { expect run_and_audit(sketch, 300) > 102 })
}

// Runs the tool on a layout, and returns what it prints.
fn make_set(layout: Str, options: Str = "") -> Text {
  write_file("a.layout", layout)
  outcome = run_command("a.layout out {options}".trim())
  expect outcome.exit_code == 0 and outcome.stderr == ""
  outcome.stdout
}

// Returns each valid file's size and label.
fn valid_files() -> List<(Int, Text)> {
  listing = read_file("out/expected.tsv") else panic("the set is unfinished")
  listing.lines().filter_map(line => {
    [name, "accept", _, label] = line.split('\t').list() else return none
    bytes = read_file_bytes("out/{name}") else panic("a listed file is missing")
    some((Int(bytes.size), Text(label)))
  })
}

const near = "(nearest found to a limit)"

fn is_listed_as_too_large(maximum: Str, nearest: Str) -> Bool {
  reason = "the attempt was larger than --max-bytes; the set has {nearest} {near}"
  read_file("out/uncovered.tsv")?.lines().has("boundary\t{maximum} (maximum)\t{reason}") == true
}

test "a 32-bit length fills the default limit" with scenarios {
  with_tool(() => {
    expect make_set(`record r { n: u32le  d: bytes[n] }`)
      == "Files: 2 valid, 5 faulty\nRules tested: 2 of 2\nBoundaries and faults without a file: 1\n"
    expect valid_files() == [(4, "r.n = 0 (minimum)"), (1 << 20, "r.n = 1048572 {near}")]
    expect is_listed_as_too_large("r.n = 4294967295", "r.n = 1048572")
  })
}

test "so does a length whose maximum is just above that limit" with scenarios {
  with_tool(() => {
    expect make_set(`record r { n: u32le in 0..1048577  d: bytes[n] }`)
      == "Files: 2 valid, 5 faulty\nRules tested: 2 of 3\nUncovered: r.n.range\n"
        + "Boundaries and faults without a file: 2\n"
    expect valid_files() == [(4, "r.n = 0 (minimum)"), (1 << 20, "r.n = 1048572 {near}")]
    expect is_listed_as_too_large("r.n = 1048577", "r.n = 1048572")
  })
}

test "a count stops at the last whole item that fits" with scenarios {
  with_tool(() => {
    expect make_set(`record r { n: u32be in 1..2000000  d: "AB"[n] }`, "--max-bytes 101")
      == "Files: 2 valid, 8 faulty\nRules tested: 4 of 4\nBoundaries and faults without a file: 2\n"
    expect valid_files() == [(6, "r.n = 1 (minimum)"), (100, "r.n = 48 {near}")]
    expect is_listed_as_too_large("r.n = 2000000", "r.n = 48")
  })
}

test "a size and a count share their largest file" with scenarios {
  with_tool(() => {
    layout = `record r { s: u32le size of this file  n: u64le  d: bytes[n] }`
    expect make_set(layout, "--max-bytes 64")
      == "Files: 2 valid, 8 faulty\nRules tested: 3 of 3\nBoundaries and faults without a file: 3\n"
    expect valid_files()
      == [(12, "r.s = 12 {near}; r.n = 0 (minimum)"), (64, "r.s = 64 {near}; r.n = 52 {near}")]
    expect is_listed_as_too_large("r.s = 4294967295", "r.s = 64")
    expect is_listed_as_too_large("r.n = 18446744073709551615", "r.n = 52")
  })
}

test "two lengths each get all the room" with scenarios {
  with_tool(() => {
    layout = `record r { n: u32le  a: bytes[n]  m: u32le  b: bytes[m] }`
    expect make_set(layout, "--max-bytes 100")
      == "Files: 2 valid, 8 faulty\nRules tested: 2 of 2\nBoundaries and faults without a file: 2\n"
    expect valid_files()
      == [(100, "r.n = 92 {near}; r.m = 0 (minimum)"), (100, "r.n = 0 (minimum); r.m = 92 {near}")]
    expect is_listed_as_too_large("r.n = 4294967295", "r.n = 92")
    expect is_listed_as_too_large("r.m = 4294967295", "r.m = 92")
  })
}

test "an offset stops at the last aligned place that fits" with scenarios {
  with_tool(() => {
    expect make_set(`record r { o: u32le  d: "X" at o align 8 }`, "--max-bytes 64")
      == "Files: 2 valid, 9 faulty\nRules tested: 5 of 6\nUncovered: r.d.separate\n"
        + "Boundaries and faults without a file: 3\n"
    expect valid_files() == [(9, "r.o = 8 {near}"), (57, "r.o = 56 {near}; a gap before r.d")]
    expect is_listed_as_too_large("r.o = 4294967295", "r.o = 56")
  })
}

test "an 8-bit length stops short of a maximum that doesn't fit" with scenarios {
  with_tool(() => {
    expect make_set(`record r { n: u8  d: bytes[n] }`, "--max-bytes 254")
      == "Files: 2 valid, 4 faulty\nRules tested: 2 of 2\nBoundaries and faults without a file: 1\n"
    expect valid_files() == [(1, "r.n = 0 (minimum)"), (254, "r.n = 253 {near}")]
    expect is_listed_as_too_large("r.n = 255", "r.n = 253")
  })
}

test "and reaches one that just fits" with scenarios {
  with_tool(() => {
    expect make_set(`record r { n: u8  d: bytes[n] }`, "--max-bytes 256")
      == "Files: 2 valid, 4 faulty\nRules tested: 2 of 2\nBoundaries and faults without a file: 0\n"
    expect valid_files() == [(1, "r.n = 0 (minimum)"), (256, "r.n = 255 (maximum)")]
  })
}

test "a byte order mark at the start of a layout is ignored" with scenarios {
  with_tool(() => {
    expect make_set("\u{feff}record r \{ n: u8  d: bytes[n] }\n", "--max-bytes 256")
      == "Files: 2 valid, 4 faulty\nRules tested: 2 of 2\nBoundaries and faults without a file: 0\n"
  })
}

test "a record with a size of its own can have another size in each place" with scenarios {
  with_tool(() => {
    layout = `
      record text { n: u8  c: bytes[n] }
      record t { s: u8 size of b  b: text }
      record r { s1: u8 in 4 size of a  a: t  s2: u8 in 6 size of b  b: t
                 s3: u8 in 8 size of c  c: t  s4: u8 in 10 size of d  d: t }
      `
    expect make_set(layout)
      == "Files: 1 valid, 24 faulty\nRules tested: 11 of 11\n"
        + "Boundaries and faults without a file: 7\n"
  })
}

// Returns each valid file's bytes.
fn valid_bytes() -> List<List<u8>> {
  written_files().filter((name, _) => name.ends_with("-valid.bin")).values().sorted()
}

test "an empty part can only point back into what's been read" with scenarios {
  with_tool(() => {
    expect make_set(`record r { n: u8  o: u8 in 0..1  d: bytes[n] at o }`)
      == "Files: 2 valid, 5 faulty\nRules tested: 4 of 5\nUncovered: r.d.in_bounds\n"
        + "Boundaries and faults without a file: 6\n"
    expect valid_bytes() == [[0, 0], [0, 1]]
  })
}

test "an empty part gets the offset 0, even if it could come later" with scenarios {
  with_tool(() => {
    expect make_set(`record r { n: u8 in 0..1  o: u8 in 0..2  d: bytes[n] at o }`)
      == "Files: 2 valid, 7 faulty\nRules tested: 5 of 6\nUncovered: r.d.in_bounds\n"
        + "Boundaries and faults without a file: 3\n"
    expect valid_bytes() == [[0, 0], [1, 2, 'a']]
  })
}

const spare = "a byte follows the last field (allowed)"

fn uncovered_rows() -> List<Text> {
  listing = read_file("out/uncovered.tsv") else panic("the set is unfinished")
  listing.lines()[1..].map(line => Text(line))
}

test "`allow trailing` adds one file, and the others still end exactly" with scenarios {
  with_tool(() => {
    expect make_set(`allow trailing record r { v: u8 in 1..2 }`)
      == "Files: 3 valid, 3 faulty\nRules tested: 2 of 2\nBoundaries and faults without a file: 0\n"
    expect valid_files() == [(1, "r.v = 1 (minimum)"), (1, "r.v = 2 (maximum)"), (2, spare)]
  })
}

test "and that's listed if there's no room for it" with scenarios {
  with_tool(() => {
    expect make_set(`allow trailing record r { v: u8 in 1..2 }`, "--max-bytes 1")
      == "Files: 2 valid, 3 faulty\nRules tested: 2 of 2\nBoundaries and faults without a file: 1\n"
    expect uncovered_rows() == ["boundary\t{spare}\tthe attempt was larger than --max-bytes"]
  })
}

test "a layout without limits keeps a file that ends exactly too" with scenarios {
  with_tool(() => {
    _ = make_set(`allow trailing record r { m: "OK" }`)
    expect valid_files() == [(2, "an ordinary file"), (3, spare)]
  })
}

test "the file with spare bytes also stands for a size that only they can give" with scenarios {
  size = each(3, 512)
  with_tool(() => {
    _ = make_set("allow trailing record r \{ s: u16le in 2, {size} size of this file }")
    expect valid_files() == [(2, "r.s = 2 (minimum)"), (size, "r.s = {size} (maximum); {spare}")]
  })
}

test "`allow overlap` gets a part that shares a byte" with scenarios {
  with_tool(() => {
    expect make_set(`allow overlap record r { o: u8 in 0..1  d: bytes[1] at o }`)
      == "Files: 2 valid, 4 faulty\nRules tested: 3 of 4\nUncovered: r.d.in_bounds\n"
        + "Boundaries and faults without a file: 3\n"
    expect valid_bytes() == [[0], [1, 'a']]
    expect valid_files().has((1, "r.o = 0 (minimum); r.d shares bytes with another part (allowed)"))
  })
}

test "and that's listed if no byte suits both parts" with scenarios {
  with_tool(() => {
    _ = make_set(`allow overlap record r { o: u8 in 0..9  d: "X" at o }`)
    expect uncovered_rows()
      .has("boundary\tr.d shares bytes with another part (allowed)\tthe attempt broke r.d.magic")
  })
}

const optional_items = `
  record a { x: "AB" }
  record r { t: u8  n: u8 in 1..4  b: choice t { 0: nothing  1: a }[n] }
  `

test "a count's maximum also gets a file that holds that many records" with scenarios {
  with_tool(() => {
    _ = make_set(optional_items)
    expect valid_files()
      .has((10, "r.t = 1 (selects a); r.n = 4 (maximum); r.n = 4 (maximum, with records)"))
    expect uncovered_rows() == []
  })
}

test "or else as many as fit, and it's listed" with scenarios {
  with_tool(() => {
    expect make_set(optional_items, "--max-bytes 8")
      == "Files: 3 valid, 10 faulty\nRules tested: 5 of 5\nBoundaries and faults without a file: 1\n"
    nearest = "r.n = 3 (nearest found to a limit, with records)"
    expect valid_files().has((8, "r.t = 1 (selects a); {nearest}"))
    reason = "the attempt was larger than --max-bytes; the set has {nearest}"
    expect uncovered_rows() == ["boundary\tr.n = 4 (maximum, with records)\t{reason}"]
  })
}

fn summary(valid: Int, faulty: Int, rules: Int, missing: Int) -> Text {
  "Files: {valid} valid, {faulty} faulty\nRules tested: {rules} of {rules}\n"
    + "Boundaries and faults without a file: {missing}\n"
}

// Returns the bytes of the file that has just this label.
fn file_labeled(label: Str) -> List<u8> {
  listing = read_file("out/expected.tsv") else panic("the set is unfinished")
  row = listing.lines().first_where(line => line.ends_with("\t{label}"))
    else panic("no file has it")
  read_file_bytes("out/{row.cut('\t').0}") else panic("a listed file is missing")
}

test "a checksum has three faults and no boundary" with scenarios {
  with_tool(() => {
    expect make_set(`record r { m: "123456789"  c: u32be checksum crc32 of m }`)
      == summary(1, 9, 4, 0)
    expect file_labeled("an ordinary file")[9..] == [0xcb, 0xf4, 0x39, 0x26]
    expect file_labeled("r.c.checksum\tthe lowest bit of r.c is wrong")[9..]
      == [0xcb, 0xf4, 0x39, 0x27]
    expect file_labeled("r.c.checksum\tthe highest bit of r.c is wrong")[9..]
      == [0x4b, 0xf4, 0x39, 0x26]
    expect file_labeled("r.c.checksum\tr.c is left as 0")[9..] == [0, 0, 0, 0]
  })
}

test "each kind of checksum is stored in its field's byte order" with scenarios {
  with_tool(() => {
    layout = `
      endian little
      record r {
        m: "123456789"
        a: u16 checksum sum of m
        b: u8 checksum xor of m
        c: u16be checksum internet of m
        d: u16be checksum crc(0x1021, 0xffff, 0) of m
        e: u16 checksum crc(0x8005, 0xffff, 0, reflected) of m
        f: u24 checksum crc(0x65b, 0x555555, 0, reflected) of m
        g: u64 checksum crc(0x42f0e1eba9ea3693, 0xffffffffffffffff, 0xffffffffffffffff, reflected) of m
      }
      `
    expect make_set(layout) == summary(1, 33, 10, 0)
    expect codec.hex(file_labeled("an ordinary file")[9..])
      == "dd01 31 f62a 29b1 374b 565ac2 fa3919dfbbc95d99".replace(" ", "")
  })
}

test "an array grows so that its CRC-32 isn't 0" with scenarios {
  with_tool(() => {
    expect make_set(`record r { n: u8 in 0..4  d: bytes[n]  checksum: u32le checksum crc32 of d }`)
      == summary(2, 9, 4, 0)
    expect file_labeled("r.checksum is left as 0") == [1, 'a', 0, 0, 0, 0]
  })
}

test "a header's checksum covers itself as zeros" with scenarios {
  with_tool(() => {
    layout = `
      record r { v: u8 in 0x45  sum: u16be checksum internet of this record  n: u8 in 1..3  d: bytes[n] }
      `
    expect make_set(layout) == summary(2, 13, 5, 0)
    expect valid_bytes().has([0x45, 0x59, 0xfe, 1, 'a'])
  })
}

test "a checksum of the file covers those of its chunks" with scenarios {
  with_tool(() => {
    layout = `
      record chunk { t: "AB"  crc: u16be checksum crc(0x1021, 0xffff, 0) of t }
      record r { s: u8 size of this file  c: u32le checksum crc32 of this file  x: chunk[2] }
      `
    expect make_set(layout) == summary(1, 15, 6, 2)
  })
}

test "a checksum covers a part at an offset" with scenarios {
  with_tool(() => {
    expect make_set(`record r { c: u32le checksum crc32 of d  o: u8  d: "XY" at o }`)
      == "Files: 2 valid, 12 faulty\nRules tested: 5 of 6\nUncovered: r.d.separate\n"
        + "Boundaries and faults without a file: 2\n"
  })
}

test "a checksum that's always 0 can't be left as 0, and that's listed" with scenarios {
  with_tool(() => {
    expect make_set(`record r { m: "AA"  c: u8 checksum xor of m }`) == summary(1, 8, 4, 1)
    expect uncovered_rows() == ["fault\tr.c is left as 0\tno such file was found"]
  })
}

test "checksums that cover each other are a mistake in the layout" with scenarios {
  with_tool(() => {
    write_file(
      "a",
      `record r { m: "AB"  a: u32le checksum crc32 of this record  b: u8 checksum sum of m..a }`,
    )
    expect run_command("a out") == refusal(1, "a:1:21: `r.a` and `r.b` cover each other")
  })
}

test "a name goes in front of every file, and in the list's first column" with scenarios {
  with_tool(() => {
    expect run_command("a out --name png-small") == CommandResult { stdout: summary(2, 4, 3, 0) }
    expect written_files().keys().sorted() == [
      "png-small-1-valid.bin",
      "png-small-2-valid.bin",
      "png-small-3-faulty-r.n.range.bin",
      "png-small-4-faulty-r.n.range.bin",
      "png-small-5-faulty-complete.bin",
      "png-small-6-faulty-no_trailing.bin",
      "png-small-expected.tsv",
      "png-small-uncovered.tsv",
    ]
    expect read_file("out/png-small-expected.tsv")?.lines()[..2]
      == ["file\texpected\trule\ttests", "png-small-1-valid.bin\taccept\t-\tr.n = 1 (minimum)"]
  })
}

test "a named set with a checksum" with scenarios {
  with_tool(() => {
    expect make_set(`record r { m: "123456789"  c: u32be checksum crc32 of m }`, "--name png")
      == summary(1, 9, 4, 0)
    expect read_file_bytes("out/png-01-valid.bin")
      == concat(["123456789", [0xcb, 0xf4, 0x39, 0x26]])
  })
}

const longest_name = "frame_v2-0123456789_abcdefghijkl"

// Does to an unnamed set what would otherwise be done by hand.
fn renamed(set: audit.Folder, name: Str) -> audit.Folder {
  var folder = audit.Folder()
  for file, bytes in set { folder["{name}-{file}"] = bytes }
  lines = set.get("expected.tsv")?.utf8()?.lines() else panic("the set is unfinished")
  rows = lines[1..].map(row => "{name}-{row}\n")
  folder["{name}-expected.tsv"] = concat([lines[0], "\n", rows.join("")])
  folder
}

fn compare_with_unnamed(layout: Str, name: SetName, max_bytes: Int) {
  write_file("a.layout", layout)
  plain = run_command("a.layout plain --max-bytes {max_bytes}")
  named = run_command("a.layout out --max-bytes {max_bytes} --name {name}")
  expect named.stdout == plain.stdout and named.exit_code == plain.exit_code
  expect written_files() == renamed(written_files("plain"), name)
  expect written_files().all((file, _) => names.is_in_the_way(name, file))
}

test "a name changes only what a random layout's files are called" (seed: u32) with scenarios {
  set_time_limit(480s)
  var rng = random.new(seed)
  sketch = sketches.random_sketch(edit rng)
  name = longest_name.first_bytes(1 + rng.below(32))
  max_bytes = 1 + rng.below(60)
  with_tool(() => compare_with_unnamed(sketch.source(), name, max_bytes))
}

test "the longest name doesn't shorten a long file name further" with scenarios {
  with_tool(() => compare_with_unnamed("record r \{ {"a".repeat(500)}: u8 in 1 }", longest_name, 9))
}

test "without a valid file, the message points to the set's own list" with scenarios {
  (option, list) = each<(Text, Text)>(("--name z", "z-uncovered.tsv"), ("", "uncovered.tsv"))
  with_tool(() => {
    write_file("a", `record r { m: "ABCD" }`)
    stdout = "Files: 0 valid, 1 faulty\nRules tested: 1 of 3\nUncovered: r.m.magic\n"
      + "Uncovered: no_trailing\nBoundaries and faults without a file: 5\n"
    expect run_command("a out {option} --max-bytes 3")
      == CommandResult { ..refusal(1, "no valid file was found: see {list}"), stdout }
    expect written_files().has(list)
  })
}

test "a wrong name is a wrong command line, and makes no folder" with scenarios {
  name = each<Text>(
    "png/small",
    "PNG",
    "{longest_name}m",
    "''",
    "pNg",
    "1a",
    "_a",
    "-a",
    "a.b",
    "..",
    "'a b'",
    "'a\n'",
    "é",
    "aé",
    "",
  )
  with_tool(() => {
    outcome = run_command("a out --name {name}")
    expect outcome.exit_code == 2 and outcome.stdout == "" and outcome.stderr.contains("--name")
    expect not main_host().edit_disk(disk => disk.folders.has("out"))

    expect run_command("a out --name a").exit_code == 0
    expect main_host().edit_disk(disk => disk.folders.has("out"))
  })
}

test "the help describes --name" with scenarios {
  with_tool(() => { expect run_command("--help").stdout.contains("--name NAME") })
}

test "a named set leaves notes and subfolders as they are" with scenarios {
  with_tool(() => {
    write_file("out/README.md", "Inputs for the tests.\n")
    write_file("out/by-hand/first.txt", "abc\n")
    write_file("out/by-hand/{longest_name}-expected.tsv", "")
    others = written_files()
    expect run_command("a out") == refusal(2, "out isn't empty")

    layout = `record r { n: u8  d: bytes[n] }`
    expect make_set(layout, "--max-bytes 254 --name {longest_name}") == summary(2, 4, 2, 1)
    expect written_files().filter((file, _) => not file.starts_with("{longest_name}-")) == others
    expect written_files().size == others.size + 8
  })
}

test "sets share a folder in either order, even if one's name begins the other's" with scenarios {
  other = each<Text>("png-small", "png-", "png-1", "png-1-faulty", "pn")
  (first, second) = each<(Text, Text)>(("png", other), (other, "png"))
  with_tool(() => {
    expect run_command("a out").exit_code == 0
    expect run_command("b plain").exit_code == 0
    var expected = written_files()
    for file, bytes in renamed(written_files(), first) { expected[file] = bytes }
    for file, bytes in renamed(written_files("plain"), second) { expected[file] = bytes }

    expect run_command("a out --name {first}").exit_code == 0
    expect run_command("b out --name {second}").exit_code == 0
    expect written_files() == expected
  })
}

test "a name that's in use is refused, and nothing changes" with scenarios {
  with_tool(() => {
    expect run_command("a out --name png").exit_code == 0
    before = written_files()
    expect run_command("{each("a", "b")} out --name png")
      == refusal(2, "out already has a set named png, with the file png-1-valid.bin")
    expect written_files() == before
  })
}

test "so is one with any part of an old set left, even if no new file has its name" with scenarios {
  left = each<Text>(
    "png-01-valid.bin",
    "png-3-faulty-old.x.range.bin",
    "png-uncovered.tsv",
    "png-expected.tsv",
    "png-expected.tsv/notes",
  )
  with_tool(() => {
    write_file("out/{left}", "old")
    expect run_command("a out --name png")
      == refusal(2, "out already has a set named png, with the file {left.cut('/').0}")
    expect written_files().keys() == [left] and read_file("out/{left}") == "old"
  })
}

test "named runs that share a folder take turns" with scenarios {
  option = each("--name png", "--name png-small", "")
  with_tool(() => check_concurrent("a out --name png", "b out {option}"))
}

test "whatever fails, a named set with its list is whole, and other files are kept" with scenarios {
  with_tool(() => {
    expect run_command("a good --name png").exit_code == 0
    expect run_command("b out --name png-small").exit_code == 0
    others = written_files()
    simulate(() => { _ = run_command("a out --name png") })
    folder = written_files()
    expect others.all((file, bytes) => folder.get(file) == bytes)
    if folder.has("png-expected.tsv") {
      expect written_files("good").all((file, bytes) => folder.get(file) == bytes)
    }
  })
}

// On an overlay, as in a container, a sync of the whole folder would open all that's in it.
const ext4 = 0xef53
const overlay = 0x794c7630

test "a named set doesn't need to open what else is in the folder" with scenarios {
  private = each<Text>("out/private", "out/private/key", "out/notes")
  file_system = each(ext4, overlay)
  fields = each(1, 20)
  with_tool(() => {
    write_file("out/private/key", "secret")
    write_file("out/notes", "secret")
    main_host().edit_disk(disk => {
      disk.file_system = file_system
      disk.denied.push(private)
    })

    layout = List.filled_by(fields, i => "f{i}: u8 in 1..2").join(" ")
    expect make_set("record r \{ {layout} }", "--name png").starts_with("Files: 2 valid")
  })
}

test "padding at the start of an item is tested, though the first item needs none" with scenarios {
  with_tool(() => {
    layout = `
      record e { p: align 4  n: u32le in 0..1  d: bytes[n] }
      record r { n: u32le in 0..2  x: e[n] }
      `
    expect make_set(layout, "--max-bytes 16") == summary(2, 10, 5, 0)
    expect file_labeled("e.p isn't all zeros") == [2, 0, 0, 0, 1, 0, 0, 0, 'a', 0, 0, 1, 0, 0, 0, 0]
  })
}

test "and so is padding that only a count between its limits needs" with scenarios {
  with_tool(() => {
    expect make_set(`record r { n: u16le in 0, 2..4  d: bytes[n]  p: align 2 }`)
      == summary(4, 9, 4, 0)
    expect valid_bytes().has([3, 0, 'a', 'a', 'a', 0])
  })
}

test "a size has each of its listed values" with scenarios {
  with_tool(() => {
    layout =
      `record r { s: u16le in 512, 1024, 2048, 4096 size of this file  n: u16le  x: bytes[n] }`
    expect make_set(layout) == summary(4, 14, 4, 4)
    expect valid_files().map(file => file.0).sorted() == [512, 1024, 2048, 4096]
  })
}

test "a size that's 0, or at least 512, has all its rules" with scenarios {
  with_tool(() => {
    layout = `record r { s: u16le in 0, 512..4096 size of this file  n: u16le  x: bytes[n] }`
    expect make_set(layout).contains("Rules tested: 4 of 4")
    expect valid_files().map(file => file.0).sorted() == [512, 4096]
  })
}

test "an offset that's 0, or at least 512, gets valid files" with scenarios {
  with_tool(() => {
    expect make_set(`record r { m: "FW"  o: u16le in 0, 512..4096  d: bytes[16] at o }`)
      == summary(2, 13, 6, 2)
    expect valid_files().map(file => file.0).sorted() == [528, 4112]
  })
}

test "and an optional part at such an offset has its record tested" with scenarios {
  with_tool(() => {
    layout = `
      record x { v: "VW" }
      record r { t: u8  o: u16le in 0, 512  d: choice t { 0: nothing  1: x } at o }
      `
    expect make_set(layout)
      == "Files: 2 valid, 11 faulty\nRules tested: 6 of 7\nUncovered: r.d.separate\n"
        + "Boundaries and faults without a file: 2\n"
  })
}

test "an offset has each of its listed values" with scenarios {
  with_tool(() => {
    _ = make_set(`record r { o: u16le in 512, 1024, 4096  d: bytes[16] at o }`)
    expect valid_files().map(file => file.0).sorted() == [528, 1040, 4112]
  })
}

test "parts lie in another order than their fields, where they have to" with scenarios {
  with_tool(() => {
    expect make_set(`record r { a: u8 in 4  b: u8 in 2  x: "XX" at a  y: "YY" at b }`) == """
      Files: 1 valid, 9 faulty
      Rules tested: 6 of 10
      Uncovered: r.x.in_bounds
      Uncovered: r.x.separate
      Uncovered: r.y.in_bounds
      Uncovered: r.y.separate
      Boundaries and faults without a file: 13

      """
    expect valid_bytes() == [[4, 2, 'Y', 'Y', 'X', 'X']]
    expect valid_files() == [(6, "r.a = 4 (only value); r.b = 2 (only value)")]
  })
}

test "a format that needs spare bytes has its rules and limits" with scenarios {
  with_tool(() => {
    layout = `allow trailing record r { m: "FW"  s: u8 in 64..128 size of this file  v: u8 in 7 }`
    expect make_set(layout) == summary(2, 11, 5, 1)
    expect file_labeled("r.v = 8 (above the maximum)") == concat(["FW", [64, 8], [u8(0); 60]])
  })
}

test "and they take a file's size to its limit, or as near as fits" with scenarios {
  (option, size) = each<(Text, Int)>(("", 255), ("--max-bytes 99", 99))
  with_tool(() => {
    _ = make_set(`allow trailing record r { s: u8 size of this file  d: bytes[3] }`, option)
    expect valid_files().map(file => file.0).sorted() == [4, size]
    expect is_listed_as_too_large("r.s = 255", "r.s = 99") == (size == 99)
  })
}

test "a format that needs shared bytes has its rules and limits" with scenarios {
  with_tool(() => {
    expect make_set(`allow overlap record r { v: u8 in 1..3  o: u8 in 0  d: bytes[4] at o }`)
      == "Files: 2 valid, 7 faulty\nRules tested: 4 of 5\nUncovered: r.d.in_bounds\n"
        + "Boundaries and faults without a file: 3\n"
  })
}

test "even if several parts have to share them" with scenarios {
  with_tool(() => {
    _ = make_set(
      `allow overlap record r { o: u8 in 0  p: u8 in 0  d: bytes[2] at o  e: bytes[2] at p }`
    )
    expect valid_bytes() == [[0, 0]]
  })
}
