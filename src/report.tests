import random
import ./checklist
import ./model
import ./parser
import ./reader
import ./sketches { At, Integer, Field, Sketch }
import ./trials

test "both lists and the summary, in full" {
  layout = parser.parse(`record r { s: u8 in 0..3 size of d  n: u8 in 1..3  d: bytes[n] }`)
  suite = suites.generate(layout, 99)
  expect expected_results(layout, suite, none) == """
    file\texpected\trule\ttests
    01-valid.bin\taccept\t-\tr.s = 1 (nearest found to a limit); r.n = 1 (minimum)
    02-valid.bin\taccept\t-\tr.s = 3 (maximum); r.n = 3 (maximum)
    03-faulty-r.s.size.bin\treject\tr.s.size\tr.s is 1 too small
    04-faulty-r.s.size.bin\treject\tr.s.size\tr.s is 1 too large
    05-faulty-r.n.range.bin\treject\tr.n.range\tr.n = 0 (below the minimum)
    06-faulty-complete.bin\treject\tcomplete\tthe file ends before r.n is complete
    07-faulty-complete.bin\treject\tcomplete\tthe file ends before r.d is complete
    08-faulty-complete.bin\treject\tcomplete\tr.d has its highest count, but the file ends before its first item
    09-faulty-complete.bin\treject\tcomplete\tthe file is empty
    10-faulty-no_trailing.bin\treject\tno_trailing\ta byte follows the last field

    """
  expect uncovered(layout, suite) == """
    kind\tuntested\treason
    rule\tr.s.range\tno such file was found
    boundary\tr.s = 0 (minimum)\tno such file was found; the set has r.s = 1 (nearest found to a limit)
    fault\tr.s = 4 (above the maximum)\tno such file was found
    fault\tr.n = 4 (above the maximum)\tthe attempt broke r.s.range

    """
  expect summary(layout, suite) == """
    Files: 2 valid, 8 faulty
    Rules tested: 4 of 5
    Uncovered: r.s.range
    Boundaries and faults without a file: 3
    """
}

test "a rule that forbids nothing is listed with that reason" {
  layout = parser.parse(`record r { a: u8 in 0..255 }`)
  expect uncovered(layout, suites.generate(layout, 99))
    == "kind\tuntested\treason\nrule\tr.a.range\tit allows every value that the field can hold\n"
}

// Returns why `r.v = 65535` has no file of up to 100 bytes.
fn reason_for_maximum(fields: Str, records: Str = "") -> Text {
  layout = parser.parse("endian big {records} record r \{ {fields} }")
  text = uncovered(layout, suites.generate(layout, 100))
  (_, some(rest)) = text.cut_text("r.v = 65535 (maximum)\t") else panic("the limit isn't listed")
  rest.cut('\n').0
}

const big = `record big { b: bytes[200] }`

test "--max-bytes is the reason even if there's no room for one step toward the limit" {
  near = "(nearest found to a limit)"
  (fields, records, nearest) = each<(Text, Text, Text)>(
    ("v: u16  d: big[v]", big, "0 (minimum)"),
    ("v: u16 in 0, 65535  d: bytes[v]", "", "0 (minimum)"),
    ("v: u16  d: u8 at v align 64", "", "64 {near}"),
    ("v: u16 size of this file  n: u8  d: bytes[n]  p: align 64", "", "64 {near}"),
    ("v: u16 size of d  n: u8  o: u8  d: big[n] at o", big, "0 (minimum)"),
    ("v: u16 size of d  d: list", big + ` record list { n: u8  d: big[n] }`, "1 {near}"),
    (`v: u16 size of c  t: u8  c: choice t { 0: nothing 1: big }`, big, "0 (minimum)"),
  )
  expect reason_for_maximum(fields, records)
    == "the attempt was larger than --max-bytes; the set has r.v = {nearest}"
}

test "--max-bytes isn't the reason if what's too large has no bearing on the number" {
  fields = each(
    "v: u16 size of a  a: u8  n: u8  d: big[n]",
    "v: u16 size of n..d  o: u8  n: u8  d: big[n] at o",
    `v: u16 size of t  t: u8  c: choice t { 0: nothing 1: big }`,
  )
  expect reason_for_maximum(fields, big)
    == "no such file was found; the set has r.v = 1 (nearest found to a limit)"
}

test "--max-bytes isn't the reason if the next value fits but isn't allowed" {
  layout = parser.parse(`record r { s: u8 in 10..81 size of this file  n: u8  d: u16be[n] }`)
  expect uncovered(layout, suites.generate(layout, 100))
    .contains("r.s = 81 (maximum)\tno such file was found; the set has r.s = 80 ")
}

test "a tag's label names its alternative" {
  layout = parser.parse(`record a { x: u8 } record r { t: u8  c: choice t { 0: nothing 1: a } }`)
  text = expected_results(layout, suites.generate(layout, 99), none)
  expect text.contains("r.t = 0 (selects nothing)") and text.contains("r.t = 1 (selects a)")
  expect text.contains("\treject\tr.t.tag\tr.t = 2 (unknown tag)\n")
}

test "a long name is shortened" {
  layout = parser.parse("record r \{ {"a".repeat(500)}: u8 in 1 }")
  expect file_name(layout, suites.generate(layout, 99), 1).size == "2-.bin".size + max_title_bytes
}

test "a plain reader finds the same values, sizes and places in damaged files" (seed: u32) {
  var rng = random.new(seed)
  sketch = sketches.random_sketch(edit rng)
  layout = parser.parse(sketch.source())
  for case in cases.wanted(layout) {
    odds = [4, 16, 64][rng.below(3)]
    bytes = trials.damaged_file(edit rng, layout, case, odds) else continue
    findings = reader.inspect(layout, bytes, enough_faults: Int.max_value())
    reading = model.read_file(sketch, bytes)
    expect findings.faults.map(fault => describe(layout, :faulty(fault))).sorted()
      == reading.faults.map(fault => fault.words).sorted()
    if findings.faults.is_empty() {
      expect Set.of(findings.boundaries.map(boundary => describe(layout, :valid(boundary))))
        == reading.boundaries
    }
  }
}

test "a plain reader finds the same gaps and shared bytes, wherever the parts lie" (seed: u32) {
  var rng = random.new(seed), fields = List<Field>(), bytes = List<u8>()
  byte = Field { kind: :integer(Integer { width: 1, is_big: true }) }
  for i in 0..2 + rng.below(3) {
    align = 1 + rng.below(3)
    at = At { offset: 3 * i + 1, is_relative: false, align }
    fields += [byte, byte, Field { kind: :bytes, repeat: :by_field(3 * i), at }]
    bytes.extend([u8(rng.below(4)), u8((8 + rng.below(12)).round_up(align))])
  }

  bytes.grow_to(24, 0)
  sketch = Sketch { records: [fields], allows_overlap: true, allows_trailing: true, is_big: [true] }
  layout = parser.parse(sketch.source())
  found = reader.inspect(layout, bytes).boundaries.map(each => describe(layout, :valid(each)))
  expect Set.of(found) == model.read_file(sketch, bytes).boundaries
}

test "a layout has just the rules, boundaries and faults that its sketch calls for" (seed: u32) {
  var rng = random.new(seed)
  sketch = sketches.random_sketch(edit rng)
  layout = parser.parse(sketch.source())
  var boundaries = List<Text>(), faults = List<(Text, Text)>()
  for case in cases.wanted(layout) {
    match case {
      :valid(_) => boundaries.push(describe(layout, case))
      :faulty(fault) => faults.push((fault.rule(layout).name_in(layout), describe(layout, case)))
    }
  }

  expected = checklist.of(sketch)
  expect cases.rules(layout).map(rule => rule.name_in(layout)).sorted() == expected.rules.sorted()
  expect boundaries.sorted() == expected.boundaries.sorted()
  expect faults.sorted() == expected.faults.map(fault => (fault.rule, fault.words)).sorted()
}
