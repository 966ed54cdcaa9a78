// The command line, how a set is saved, and named sets. samples.tests has what goes into a set.
import random
import server/scenarios {
  CommandResult, check_concurrent, main_host, read_file, read_file_bytes, run_command, write_file,
}
import ./audit
import ./runs { make_set, summary, with_tool, written_files }
import ./sketches { Integer, Field, Sketch }

const longest_name = "frame_v2-0123456789_abcdefghijkl"

// On an overlay, as in a container, a sync of the whole folder would open all that's in it.
const ext4 = 0xef53
const overlay = 0x794c7630

fn refusal(exit_code: u8, message: Str) -> CommandResult {
  CommandResult { exit_code, stderr: "boundary-cases: {message}\n" }
}

// Returns how many files it wrote.
fn run_and_audit(sketch: Sketch, max_bytes: Int) -> ignorable Int {
  write_file("a.layout", sketch.source())
  outcome = run_command("a.layout out --max-bytes {max_bytes}")
  folder = written_files()
  expect outcome.stdout == audit.check(sketch, max_bytes, folder)
  expect outcome.exit_code == if outcome.stdout.starts_with("Files: 0 valid") { 1 } else { 0 }
  folder.size
}

// Does to an unnamed set what would otherwise be done by hand.
fn renamed(set: audit.Folder, name: Str) -> audit.Folder {
  var folder = audit.Folder()
  for file, bytes in set { folder["{name}-{file}"] = bytes }
  lines = set.get("expected.tsv")?.utf8()?.lines() else panic("the set is unfinished")
  rows = lines[1..].map(row => "{name}-{row}\n")
  folder["{name}-expected.tsv"] = concat([lines[0], "\n", rows.join("")])
  folder
}

fn compare_with_unnamed(layout: Str, name: SetName, max_bytes: Int) {
  write_file("a.layout", layout)
  plain = run_command("a.layout plain --max-bytes {max_bytes}")
  named = run_command("a.layout out --max-bytes {max_bytes} --name {name}")
  expect named.stdout == plain.stdout and named.exit_code == plain.exit_code
  expect written_files() == renamed(written_files("plain"), name)
  expect written_files().all((file, _) => names.is_in_the_way(name, file))
}

// What a run writes

test "a run writes the files and both lists" with scenarios {
  with_tool(() => {
    stdout = summary(valid: 2, faulty: 4, rules: 3, missing: 0)
    expect run_command("a out") == CommandResult { stdout }
    expect read_file_bytes("out/2-valid.bin") is some([2])
    expect read_file_bytes("out/4-faulty-r.n.range.bin") is some([3])
    expect read_file("out/expected.tsv")?.lines().size == 7
    expect read_file("out/uncovered.tsv") == "kind\tuntested\treason\n"
  })
}

test "a plain reader agrees with all that's written for a random layout" (seed: u32)
    with scenarios {
  set_time_limit(480s)
  var rng = random.new(seed)
  sketch = sketches.random_sketch(edit rng)
  max_bytes = [300, 300, 1 + rng.below(100)][rng.below(3)]
  with_tool(() => { run_and_audit(sketch, max_bytes) })
}

// Few random layouts have a large set.
test "a plain reader agrees with a set whose files need three digits" with scenarios {
  field = Field { kind: :integer(Integer { width: 1, is_big: true, ranges: [(1, 2), (5, 6)] }) }
  sketch = Sketch {
    records: [List.filled(20, field)],
    allows_overlap: false,
    allows_trailing: false,
    is_big: [true],
  }

  with_tool(() => { expect run_and_audit(sketch, 300) > 102 })
}

// Reading the layout, and mistakes

test "each kind of mistake has its exit code and its message" with scenarios {
  with_tool(() => {
    write_file("bad", "record r \{\n  n: u7\n}")
    expect run_command("bad out") == refusal(1, "bad:2:6: `u7` isn't a record that's defined above")
    expect run_command("gone out") == refusal(2, "\"gone\": no such file or folder")
    expect run_command("a out --max-bytes 0").exit_code == 2

    small = run_command("b out --max-bytes 1")
    expect small.exit_code == 1 and small.stderr.contains("no valid file was found")
    expect run_command("a out") == refusal(2, "out isn't empty")
  })
}

test "a missing byte order and an unused record are mistakes in the layout" with scenarios {
  (layout, word) = each<(Text, Text)>(
    (`record r { v: u16 }`, "endian"),
    (`record a { v: u8 } record r { w: u8 }`, "used"),
  )
  with_tool(() => {
    write_file("a", layout)
    outcome = run_command("a out")
    expect outcome.exit_code == 1 and outcome.stdout == "" and outcome.stderr.contains(word)
  })
}

test "a byte order mark at the start of a layout is ignored" with scenarios {
  with_tool(() => {
    expect make_set("\u{feff}record r \{ n: u8  d: bytes[n] }\n", "--max-bytes 256")
      == summary(valid: 2, faulty: 4, rules: 2, missing: 0)
  })
}

test "checksums that cover each other are a mistake in the layout" with scenarios {
  with_tool(() => {
    write_file(
      "a",
      `record r { m: "AB"  a: u32le checksum crc32 of this record  b: u8 checksum sum of m..a }`,
    )
    expect run_command("a out") == refusal(1, "a:1:21: `r.a` and `r.b` cover each other")
  })
}

test "without a valid file, the message points to the set's own list" with scenarios {
  (option, list) = each<(Text, Text)>(("--name z", "z-uncovered.tsv"), ("", "uncovered.tsv"))
  with_tool(() => {
    write_file("a", `record r { m: "ABCD" }`)
    stdout =
      summary(valid: 0, faulty: 1, rules: 3, missing: 5, uncovered: ["r.m.magic", "no_trailing"])
    expect run_command("a out {option} --max-bytes 3")
      == CommandResult { ..refusal(1, "no valid file was found: see {list}"), stdout }
    expect written_files().has(list)
  })
}

// Other runs and failing disks

test "two runs never mix their sets" with scenarios {
  with_tool(() => check_concurrent("a out", "b out"))
}

test "named runs that share a folder take turns" with scenarios {
  option = each("--name png", "--name png-small", "")
  with_tool(() => check_concurrent("a out --name png", "b out {option}"))
}

test "whatever fails, a folder with expected.tsv has the whole set" with scenarios {
  with_tool(() => {
    expect run_command("a good").exit_code == 0
    simulate(() => { _ = run_command("a out") })
    expected = read_file("out/expected.tsv") else return
    expect read_file("good/expected.tsv") == expected
    expect read_file("good/uncovered.tsv") == read_file("out/uncovered.tsv")
    for line in expected.lines()[1..] {
      name = line.cut('\t').0
      expect read_file_bytes("out/{name}") == read_file_bytes("good/{name}")
    }
  })
}

test "whatever fails, a named set with its list is whole, and other files are kept" with scenarios {
  with_tool(() => {
    expect run_command("a good --name png").exit_code == 0
    expect run_command("b out --name png-small").exit_code == 0
    others = written_files()
    simulate(() => { _ = run_command("a out --name png") })
    folder = written_files()
    expect others.all((file, bytes) => folder.get(file) == bytes)
    if folder.has("png-expected.tsv") {
      expect written_files("good").all((file, bytes) => folder.get(file) == bytes)
    }
  })
}

// What --name changes

test "a name goes in front of every file, and in the list's first column" with scenarios {
  with_tool(() => {
    expect run_command("a out --name png-small")
      == CommandResult { stdout: summary(valid: 2, faulty: 4, rules: 3, missing: 0) }
    expect written_files().keys().sorted() == [
      "png-small-1-valid.bin",
      "png-small-2-valid.bin",
      "png-small-3-faulty-r.n.range.bin",
      "png-small-4-faulty-r.n.range.bin",
      "png-small-5-faulty-complete.bin",
      "png-small-6-faulty-no_trailing.bin",
      "png-small-expected.tsv",
      "png-small-uncovered.tsv",
    ]
    expect read_file("out/png-small-expected.tsv")?.lines()[..2]
      == ["file\texpected\trule\ttests", "png-small-1-valid.bin\taccept\t-\tr.n = 1 (minimum)"]
  })
}

test "a named set has the same checksum as an unnamed one" with scenarios {
  with_tool(() => {
    expect make_set(`record r { m: "123456789"  c: u32be checksum crc32 of m }`, "--name png")
      == summary(valid: 1, faulty: 9, rules: 4, missing: 0)
    expect read_file_bytes("out/png-01-valid.bin")
      == concat(["123456789", [0xcb, 0xf4, 0x39, 0x26]])
  })
}

test "a name changes only what a random layout's files are called" (seed: u32) with scenarios {
  set_time_limit(480s)
  var rng = random.new(seed)
  sketch = sketches.random_sketch(edit rng)
  name = longest_name.first_bytes(1 + rng.below(32))
  max_bytes = 1 + rng.below(60)
  with_tool(() => compare_with_unnamed(sketch.source(), name, max_bytes))
}

test "the longest name doesn't shorten a long file name further" with scenarios {
  with_tool(() => compare_with_unnamed("record r \{ {"a".repeat(500)}: u8 in 1 }", longest_name, 9))
}

test "a wrong name is a wrong command line, and makes no folder" with scenarios {
  name = each<Text>(
    "png/small",
    "PNG",
    "{longest_name}m",
    "''",
    "pNg",
    "1a",
    "_a",
    "-a",
    "a.b",
    "..",
    "'a b'",
    "'a\n'",
    "é",
    "aé",
    "",
  )
  with_tool(() => {
    outcome = run_command("a out --name {name}")
    expect outcome.exit_code == 2 and outcome.stdout == "" and outcome.stderr.contains("--name")
    expect not main_host().edit_disk(disk => disk.folders.has("out"))

    expect run_command("a out --name a").exit_code == 0
    expect main_host().edit_disk(disk => disk.folders.has("out"))
  })
}

test "the help describes --name" with scenarios {
  with_tool(() => { expect run_command("--help").stdout.contains("--name NAME") })
}

// Sets that share a folder

test "a named set leaves notes and subfolders as they are" with scenarios {
  with_tool(() => {
    write_file("out/README.md", "Inputs for the tests.\n")
    write_file("out/by-hand/first.txt", "abc\n")
    write_file("out/by-hand/{longest_name}-expected.tsv", "")
    others = written_files()
    expect run_command("a out") == refusal(2, "out isn't empty")

    layout = `record r { n: u8  d: bytes[n] }`
    expect make_set(layout, "--max-bytes 254 --name {longest_name}")
      == summary(valid: 2, faulty: 4, rules: 2, missing: 1)
    expect written_files().filter((file, _) => not file.starts_with("{longest_name}-")) == others
    expect written_files().size == others.size + 8
  })
}

test "a named set doesn't need to open what else is in the folder" with scenarios {
  private = each<Text>("out/private", "out/private/key", "out/notes")
  file_system = each(ext4, overlay)
  fields = each(1, 20)
  with_tool(() => {
    write_file("out/private/key", "secret")
    write_file("out/notes", "secret")
    main_host().edit_disk(disk => {
      disk.file_system = file_system
      disk.denied.push(private)
    })

    layout = List.filled_by(fields, i => "f{i}: u8 in 1..2").join(" ")
    expect make_set("record r \{ {layout} }", "--name png").starts_with("Files: 2 valid")
  })
}

test "sets share a folder in either order, even if one's name begins the other's" with scenarios {
  other = each<Text>("png-small", "png-", "png-1", "png-1-faulty", "pn")
  (first, second) = each<(Text, Text)>(("png", other), (other, "png"))
  with_tool(() => {
    expect run_command("a out").exit_code == 0
    expect run_command("b plain").exit_code == 0
    var expected = written_files()
    for file, bytes in renamed(written_files(), first) { expected[file] = bytes }
    for file, bytes in renamed(written_files("plain"), second) { expected[file] = bytes }

    expect run_command("a out --name {first}").exit_code == 0
    expect run_command("b out --name {second}").exit_code == 0
    expect written_files() == expected
  })
}

test "a name that's in use is refused, and nothing changes" with scenarios {
  with_tool(() => {
    expect run_command("a out --name png").exit_code == 0
    before = written_files()
    expect run_command("{each("a", "b")} out --name png")
      == refusal(2, "out already has a set named png, with the file png-1-valid.bin")
    expect written_files() == before
  })
}

test "any file left of an old set keeps out a new one of that name" with scenarios {
  left = each<Text>(
    "png-01-valid.bin",
    "png-3-faulty-old.x.range.bin",
    "png-uncovered.tsv",
    "png-expected.tsv",
    "png-expected.tsv/notes",
  )
  with_tool(() => {
    write_file("out/{left}", "old")
    expect run_command("a out --name png")
      == refusal(2, "out already has a set named png, with the file {left.cut('/').0}")
    expect written_files().keys() == [left] and read_file("out/{left}") == "old"
  })
}
