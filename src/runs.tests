// Runs the real main on a simulated machine, and reads back what it wrote.
import server/scenarios { main_host, read_file, read_file_bytes, run_command, write_file }
import ./audit
import ./main

// The machine starts with two small layouts, in the files `a` and `b`.
pub fn with_tool(scene: fn()) {
  scenarios.run(
    main.main,
    autostart: false,
    files: [("a", `record r { n: u8 in 1..2 }`), ("b", `record r { m: u16be }`)],
    scene,
  )
}

// Runs the tool on a layout, and returns what it prints.
pub fn make_set(layout: Str, options: Str = "") -> Text {
  write_file("a.layout", layout)
  outcome = run_command("a.layout out {options}".trim())
  expect outcome.exit_code == 0 and outcome.stderr == ""
  outcome.stdout
}

// Returns what the tool prints for such a set. `rules` counts the uncovered ones too.
pub fn summary(valid: Int, faulty: Int, rules: Int, missing: Int, uncovered: [Str] = []) -> Text {
  "Files: {valid} valid, {faulty} faulty\nRules tested: {rules - uncovered.size} of {rules}\n"
    + uncovered.map(rule => "Uncovered: {rule}\n").join("")
    + "Boundaries and faults without a file: {missing}\n"
}

pub fn written_files(place: Str = "out") -> audit.Folder {
  var folder = audit.Folder()
  for path in main_host().edit_disk(disk => disk.files.keys()) {
    name = path.strip_prefix("{place}/") else continue
    folder[name] = read_file_bytes(path) else panic("a file has gone")
  }

  folder
}

fn rows_of(list: Str) -> List<Text> {
  listing = read_file("out/{list}") else panic("the set is unfinished")
  listing.lines()[1..].map(line => Text(line))
}

pub fn uncovered_rows() -> List<Text> { rows_of("uncovered.tsv") }

// A row of expected.tsv, with the bytes of the file that it names.
pub data ListedFile { verdict: Text, rule: Text, label: Text, bytes: List<u8> }

fn listed_files() -> List<ListedFile> {
  rows_of("expected.tsv").map(row => {
    [name, verdict, rule, label] = row.split('\t').list() else panic("a row has four cells")
    bytes = read_file_bytes("out/{name}") else panic("a listed file is missing")
    ListedFile { verdict, rule, label, bytes }
  })
}

// Returns the file that has just this label.
pub fn file_labeled(label: Str) -> ListedFile {
  listed_files().first_where(file => file.label == label) else panic("no file has that label")
}

// Returns each valid file's size and label.
pub fn valid_files() -> List<(Int, Text)> {
  listed_files()
    .filter(file => file.verdict == "accept")
    .map(file => (Int(file.bytes.size), file.label))
}

// Returns each valid file's bytes.
pub fn valid_bytes() -> List<List<u8>> {
  written_files().filter((name, _) => name.ends_with("-valid.bin")).values().sorted()
}
