// Judges all that the command wrote for a sketch, by the plain reader and the checklist alone.
import ./checklist { Checklist }
import ./model { Reading }
import ./sketches { Sketch }
import ./wording

pub type Folder = Map<Text, List<u8>>

// A row of expected.tsv, and what the plain reader finds in the file that it names.
type Row { name: Text, verdict: Text, rule: Text, labels: List<Text>, reading: Reading }

// A row of uncovered.tsv.
type Untested { kind: Text, what: Text, reason: Text }

// Returns the summary that the command should have printed.
pub fn check(sketch: Sketch, max_bytes: Int, folder: Folder) -> Text {
  rows = table_rows(folder, "expected.tsv", "file\texpected\trule\ttests").map(cells => {
    [name, verdict, rule, labels] = cells else panic("a row of results has four cells")
    bytes = folder.get(name) else panic("a listed file is missing")
    expect bytes.size <= max_bytes
    reading = model.read_file(sketch, bytes)
    Row { name, verdict, rule, labels: labels.split_text("; ").map(label => Text(label)), reading }
  })

  untested = table_rows(folder, "uncovered.tsv", "kind\tuntested\treason").map(cells => {
    [kind, what, reason] = cells else panic("an uncovered row has three cells")
    Untested { kind, what, reason }
  })

  list = checklist.of(sketch)
  expect folder.size == rows.size + 2
  for at in 0..rows.size { check_row(rows, at) }
  check_untested(list, rows, untested)
  for each in untested { check_reason(list, rows, each) }
  summary(list, rows, untested)
}

fn table_rows(folder: Folder, name: Str, heading: Str) -> List<List<Text>> {
  text = folder.get(name)?.utf8() else panic("a list is missing, or isn't text")
  expect text.starts_with("{heading}\n") and text.ends_with("\n")
  text.lines()[1..].map(line => line.split('\t').map(cell => Text(cell)))
}

fn check_row(rows: [Row], at: Size) {
  Row { name, verdict, rule, labels, reading } = rows[at]
  number = (at + 1).zero_pad("{rows.size}".size)
  if verdict == "accept" {
    expect reading.faults == [] and rule == "-" and name == "{number}-valid.bin"
  } else {
    expect reading.faults.map(fault => fault.rule) == [rule]
    expect verdict == "reject" and name == "{number}-faulty-{rule}.bin"
  }

  expect labels.filter(label => not reading.shows(label)) == []
  expect labels.any(label => rows.count(other => stands_for(rows, other, label)) == 1)
}

// A file with spare bytes, or a faulty one with shared bytes, only stands for what no other has.
fn stands_for(rows: [Row], row: Row, words: Str) -> Bool {
  has_preferred = rows.any(each => each.reading.shows(words) and not each.is_last_resort())
  row.reading.shows(words) and not (row.is_last_resort() and has_preferred)
}

fn Row.is_last_resort(self) -> Bool {
  @reading.boundaries.has(wording.spare_byte)
    or (@verdict == "reject" and @reading.has_shared_bytes())
}

// Something is listed just when no file has it, and otherwise a label says which file does.
fn check_untested(list: Checklist, rows: [Row], untested: [Untested]) {
  var expected = List<(Text, Text)>()
  for rule in list.rules {
    if not rows.any(row => row.rule == rule) { expected.push(("rule", rule)) }
  }

  boundaries = list.boundaries.map(words => (Text("boundary"), words))
  for (kind, words) in boundaries + list.faults.map(fault => (Text("fault"), fault.words)) {
    expect rows.all(row => row.labels.has(words) == stands_for(rows, row, words))
    if not rows.any(row => row.reading.shows(words)) { expected.push((kind, words)) }
  }

  expect untested.map(each => (each.kind, each.what)).sorted() == expected.sorted()
}

fn check_reason(list: Checklist, rows: [Row], untested: Untested) {
  Untested { kind, what, reason } = untested
  if kind == "rule" and not list.faults.any(fault => fault.rule == what) {
    expect reason == "it allows every value that the field can hold"
    return
  }

  (cause, nearest) = reason.cut_text("; the set has ")
  expect cause == "no such file was found"
    or cause == "the attempt was larger than --max-bytes"
    or list.rules.any(rule => cause == "the attempt broke {rule}")
    or (cause.strip_prefix("the attempt overflowed ") is some(field)
      and list.boundaries.any(words => words.starts_with("{field} = "))
      and not list.rules.has("{field}.range"))

  if kind == "boundary" { check_nearest(rows, what, nearest) }
  if nearest is some(words) {
    verdict = if kind == "boundary" { "accept" } else { "reject" }
    expect rows.any(row => row.verdict == verdict and row.labels.has(words))
    expect measure_in(words) == measure_in(what)
  }
}

// No valid file has a number that's nearer to the limit than the one that the reason names.
fn check_nearest(rows: [Row], limit: Str, named: Str?) {
  goal = number_in(limit) else return
  found = rows.filter(row => row.verdict == "accept").flat_map(row => row.reading.boundaries.keys())
  numbers = found
    .filter(words => measure_in(words) == measure_in(limit))
    .filter_map(words => number_in(words))
  least = numbers.map(number => (number - goal).abs()).min()
  expect number_in(named else "").map(number => (number - goal).abs()) == least
}

// Returns the value or the size of padding that a label gives.
fn number_in(label: Str) -> i128? {
  label.words()
    .filter_map(word => {
      if word.to_u64() is some(number) {
        some(i128(number))
      } else {
        word.to_int().map(number => i128(number))
      }
    })
    .first()
}

// Returns the name of the field that a label is about, such as r0.f1, and whether it counts
// records.
fn measure_in(label: Str) -> (Text?, Bool) {
  field = label.words().first_where(word => word.has('.')).map(word => Text(word))
  (field, label.ends_with("with records)"))
}

fn summary(list: Checklist, rows: [Row], untested: [Untested]) -> Text {
  valid = rows.count(row => row.verdict == "accept")
  rules = untested.filter(each => each.kind == "rule")
  """
    Files: {valid} valid, {rows.size - valid} faulty
    Rules tested: {list.rules.size - rules.size} of {list.rules.size}
    {rules.map(each => "Uncovered: {each.what}\n").join("")}Boundaries and faults without a file: {untested.size - rules.size}

    """
}
