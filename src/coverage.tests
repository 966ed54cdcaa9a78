// Families of layouts in which it's plain what can be tested, so the set mustn't just list it.
import random { Rng }
import ./parser
import ./report
import ./suites
import ./trials

// Returns each rule, boundary and fault that uncovered.tsv lists.
fn untested(text: Str, max_bytes: Int) -> List<Text> {
  layout = parser.parse(text)
  listing = report.uncovered(layout, suites.generate(layout, max_bytes))
  listing.lines()[1..]
    .map(line => Text(line.split('\t').get(1) else panic("a row has three cells")))
}

// No rule, boundary or fault that starts with one of `possible` may be listed.
fn expect_files(text: Str, max_bytes: Int, possible: [Text]) {
  expect untested(text, max_bytes).filter(what => possible.any(start => what.starts_with(start)))
    == []
}

test "a sized array of a choice has its alternatives, its highest size and its rules" (seed: u32) {
  var rng = random.new(seed)
  (item, items) = (1 + rng.below(5), 2 + rng.below(20))
  var names: List<Text> = ["nothing", "single", "double"]
  rng.shuffle(edit names)
  text = """
    record single \{ x: bytes[{item}] }
    record double \{ x: bytes[{2 * item}] }
    record list \{
      s: u8 in {rng.below(item + 1)}..{item * items} size of c
      t: u8  n: {["u8", "u32le", "u8 in 0, 1..40"][rng.below(3)]}  o: u16le
      c: choice t \{ 0: {names[0]}  1: {names[1]}  2: {names[2]} }[n] {["", "at o"][rng.below(2)]}
    }
    record r \{ m: "M"  lists: list[{1 + rng.below(3)}] }
    """

  var possible: List<Text> = ["r.m.magic", "no_trailing", "list.s.range", "list.s.size"]
  possible.push("list.s = {item * items} (maximum)")
  for tag, name in names {
    if name != "nothing" { possible.push("list.t = {tag} (selects {name})") }
  }

  expect_files(text, 600, possible)
}

test "each use of a record gets the limits of its own size, and both rules" (seed: u32) {
  var rng = random.new(seed), fields = "", possible: List<Text> = ["r.m.magic", "no_trailing"]
  for i in 0..2 + rng.below(4) {
    low = 2 + rng.below(12)
    high = low + 1 + rng.below(6)
    extent = ["d{i}", "s{i}..d{i}"][rng.below(2)]
    fields.add(" s{i}: u8 in {low}..{high} size of {extent}")
    fields.add(" d{i}: {["blob", "wrapped"][rng.below(2)]}")
    possible += ["r.s{i}.range", "r.s{i}.size"]
    possible += ["r.s{i} = {low} (minimum)", "r.s{i} = {high} (maximum)"]
  }

  text = """
    record blob \{ n: u8  d: bytes[n] }
    record wrapped \{ b: blob }
    record r \{ m: "M"  first: wrapped {fields} }
    """
  expect_files(text, 200, possible)
}

// Returns records that end in `w0`, a string, and `w1` and so on, each with a size around the last.
fn wrappers(edit rng: Rng, depth: Int) -> Text {
  var text: Text = `record w0 { n: u8  d: bytes[n] }`
  for level in 1..=depth {
    range = ["", "in 1..100"][rng.below(2)]
    extent = ["b", "this record"][rng.below(2)]
    text.add("\nrecord w{level} \{ s: u8 {range} size of {extent}  b: w{level - 1} }")
  }

  text
}

test "each use of a record with nested sizes gets its size's limits, and both rules" (seed: u32) {
  set_time_limit(120s)
  var rng = random.new(seed), fields = "", possible: List<Text> = ["r.m.magic", "no_trailing"]
  depth = 1 + rng.below(3)
  for i in 0..2 + rng.below(5) {
    low = [0, 6 + rng.below(12)][rng.below(2)]
    high = max(low, 6) + rng.below(8)
    fields.add(" s{i}: u8 in {low}..{high} size of d{i}  d{i}: w{depth}")
    possible += ["uses.s{i}.range", "uses.s{i}.size"]
    possible.push("uses.s{i} = {high} ({if low == high { "only value" } else { "maximum" }})")
    if low > 0 { possible.push("uses.s{i} = {low} (minimum)") }
  }

  outer = ["u: uses", "u: uses[2]", "s: u8 in 1..250 size of u  u: uses", "o: u8  u: uses at o"]
  text = """
    {wrappers(edit rng, depth)}
    record uses \{ {fields} }
    record r \{ m: "M"  {outer[rng.below(outer.size)]} }
    """
  expect_files(text, 400, possible)
}

// Adds a record whose sizes each allow a few values around the true one, and returns its name and
// that true size.
fn add_sized_record(edit rng: Rng, edit records: List<Text>, depth: Int) -> (Text, Int) {
  var fields = "", total = 0
  for i in 0..2 + rng.below(3) {
    (name, size) = if depth > 0 and rng.below(2) == 0 {
      add_sized_record(edit rng, edit records, depth - 1)
    } else {
      (Text("w1"), 3 + rng.below(12))
    }

    slack = [0, 0, 0, 1][rng.below(4)]
    fields.add(" s{i}: u16le in {size - slack}..{size + slack} size of d{i}  d{i}: {name}")
    total += 2 + size
  }

  if rng.below(2) == 0 {
    total += 2
    fields.add(" all: u16le in {total} size of this record")
  }

  name = "r{records.size}"
  records.push("record {name} \{ {fields} }")
  (name, total)
}

test "sizes that were taken from a real file get a valid file" (seed: u32) {
  var rng = random.new(seed), records: List<Text> = [wrappers(edit rng, 1)]
  (_, size) = add_sized_record(edit rng, edit records, rng.below(3))
  outcome = trials.search_fully(parser.parse(records.join("\n")), :valid(:ordinary), 2 * size)
  expect outcome.nearest is not none
}

test "alternatives that can't fit don't get in the way of those that can" (seed: u32) {
  var rng = random.new(seed), text = "", fields = ""
  for i in 0..1 + rng.below(4) {
    size = 200 + rng.below(5000)
    too_large: List<Text> = [
      "d: bytes[{size}]",
      "n: u16le in {size}..9999  d: u8[n]",
      "x: u8  p: align {size}",
      "o: u16le  d: u8 at o align {size}",
    ]
    text.add("record large{i} \{ {too_large[rng.below(too_large.size)]} }\n")
    text.add("record small{i} \{ d: bytes[{1 + rng.below(20)}]  p: align {1 + rng.below(8)} }\n")
    tag = rng.below(2)
    fields.add(" t{i}: u8  c{i}: choice t{i} \{ {tag}: large{i}  {1 - tag}: small{i} }")
  }

  listed = untested(text + "record r \{ m: \"M\" {fields} }", 150)
  expect not listed.has("r.m.magic") and not listed.has("no_trailing")
  expect listed.filter(what => what.contains("selects small")) == []
}

test "a part that can be empty has both limits of its offset, wherever they point" (seed: u32) {
  var rng = random.new(seed), fields = "", possible = List<Text>()
  header = 1 + rng.below(9)
  for i in 0..1 + rng.below(3) {
    align = [1, 1, 2, 3, 8][rng.below(5)]
    (base, origin) = [(0, "file"), (header, "record")][rng.below(2)]
    low = (base + rng.below([1, 9, 90][rng.below(3)])).round_up(align) - base
    high = low + align * (1 + rng.below(9))
    part: List<Text> = [
      "bytes[k{i}]",
      "choice k{i} \{ 0: item  1: nothing }",
      "choice k{i} \{ 0: nothing  1: item }[2]",
    ]
    fields.add(" k{i}: u8  o{i}: u8 in {low}{["..", ", "][rng.below(2)]}{high}")
    fields.add(" d{i}: {part[rng.below(3)]} at o{i} from this {origin} align {align}")
    possible += ["parts.o{i} = {low} (minimum)", "parts.o{i} = {high} (maximum)"]
  }

  // This part has to follow the others' fields at once, so it can't wait for a late offset.
  if rng.below(2) == 0 {
    fields.add(" p: u8 in 0..20  e: bytes[30] at p")
  } else {
    possible += ["r.m.magic", "no_trailing"]
  }

  text = """
    record item \{ x: u8 }
    record parts \{ {fields}  last: item }
    record r \{ m: "M"[{header}]  parts: parts }
    """
  expect_files(text, 200, possible)
}

test "each part of a table's entries shares bytes, where that's allowed" (seed: u32) {
  var rng = random.new(seed), fields = "", possible = List<Text>()
  for i in 0..1 + rng.below(3) {
    part: List<Text> = [
      "\"M{i}\"",
      "u16le[2] in {300 + i}",
      "bytes[k{i}]",
      "text",
      "text[k{i}]",
      "choice k{i} \{ 0: nothing  1: text }",
    ]
    fields.add(" k{i}: u8  o{i}: u8  d{i}: {part[rng.below(part.size)]}")
    fields.add(" at o{i} align {1 + rng.below(4)}")
    possible.push("entry.d{i} shares bytes with another part (allowed)")
  }

  table = ["entry[n]", "entry[2]", "entry[n] at o"][rng.below(3)]
  text = """
    allow overlap
    record text \{ m: "T"  n: u8 in 1..9  d: bytes[n] }
    record entry \{ {fields}  last: text }
    record r \{ m: "R"  n: u8 in 0..3  o: u8  entries: {table} }
    """
  expect_files(text, 100, possible)
}

test "each fault of a count or an offset names a record, or else keeps its file" (seed: u32) {
  var rng = random.new(seed), names: List<Text> = ["nothing", "small", "large"]
  rng.shuffle(edit names)
  (size, has_room) = [(1 + rng.below(5), true), (300, false)][rng.below(2)]
  uses = ["e: entry", "n: u8 in 0..1  e: entry[n]"][rng.below(2)]
  layout = parser.parse("""
    record small \{ x: bytes[{size}] }
    record large \{ x: bytes[400] }
    record entry \{
      t: u8  n: u8 in 1..{2 + rng.below(5)}  o: u8 in 0..{20 + 4 * rng.below(9) - 1}
      c: choice t \{ 0: {names[0]}  1: {names[1]}  2: {names[2]} }[n] at o align {[2, 4][rng.below(2)]}
    }
    record r \{ {uses} }
    """)

  suite = suites.generate(layout, 200)
  tag_at = if uses.starts_with("e") { 0 } else { 1 }
  for rule in ["entry.n.range", "entry.o.range", "entry.c.in_bounds", "entry.c.aligned"] {
    files = suite.examples.filter(example => example.broken?.name_in(layout) == rule)
    expect not files.is_empty()
    for file in files {
      needs_no_room = file.bytes[tag_at + 1] == 0 or rule == "entry.c.in_bounds"
      held = names[file.bytes[tag_at]]
      expect held == if has_room or needs_no_room { "small" } else { "nothing" }
    }
  }
}

test "a checksum over data that can vary has all three faults, in any place" (seed: u32) {
  var rng = random.new(seed)
  kinds: List<Text> = [
    "u8 checksum sum",
    "u64 checksum sum",
    "u8 checksum xor",
    "u16 checksum internet",
    "u32 checksum crc32",
    "u8 checksum crc(7, 0, 0)",
    "u16 checksum crc(0x8005, 0, 0, reflected)",
  ]
  data: List<Text> = [
    "bytes[n]",
    "bytes[2]",
    "u8",
    "u16[2] in 1..9",
    "i8[n]",
    "text[n]",
    "choice n \{ 0: nothing  1: text }",
  ]
  uses: List<Text> = ["e: entry", "e: entry[2]", "n: u8  o: u8  e: entry[n] at o"]
  inner = "{kinds[rng.below(kinds.size)]} of {["d", "this record"][rng.below(2)]}"
  outer = "{kinds[rng.below(kinds.size)]} of {["x..e", "this file"][rng.below(2)]}"
  text = """
    endian {["big", "little"][rng.below(2)]}
    record text \{ n: u8  d: "A"[n] }
    record entry \{ c: {inner}  n: u8  d: {data[rng.below(data.size)]}  last: text }
    record r \{ c: {outer}  x: u8  s: u8 in 0..60 size of this file  {uses[rng.below(uses.size)]} }
    """

  faults = ["lowest bit", "highest bit", "left as 0"]
  expect untested(text, 100).filter(what => faults.any(fault => what.contains(fault))) == []
}

// Returns where `counts` items can end, past a multiple of the alignment, from each of `starts`.
fn ends_after(starts: [Int], counts: [Int], item: Int, align: Int) -> List<Int> {
  Set.of(starts.flat_map(start => counts.map(count => (start + count * item) % align))).keys()
}

test "padding has its limits and its faults, if any counts can give them" (seed: u32) {
  var rng = random.new(seed)
  align = [2, 3, 4, 4, 8, 16][rng.below(6)]
  (header, item) = ([align, 1 + rng.below(9)][rng.below(2)], [1, 1, 2, 3, align][rng.below(5)])
  counts = [0, 1, 2, 3, 4, 5, 6, 7, 8].filter(count => count == 4 or rng.below(2) == 0)
  (fewest, most) = [(0, 9), (1, 3), (2, 2)][rng.below(3)]
  rest =
    "n: u8 in {counts.map(count => "{count}").join(", ")}  d: item[n]  z: bytes[{2 * align - 1}]"
  array = "n: u8 in {fewest}..{most}  x: e[n]"
  (inner, outer, starts): (Text, Text, List<Int>) = match rng.below(3) {
    0 => ("p: align {align}  {rest}", array, ends_after([0], counts, item, align) + [header + 1])
    1 => ("{rest}  p: align {align}", array, ends_after([0, header + 1], counts, item, align))
    else => (
      "a: align {align}  {rest}",
      "{array}  p: align {align}",
      ends_after([0], counts, item, align),
    )
  }

  text = """
    record item \{ b: bytes[{item}] }
    record e \{ {inner} }
    record r \{ h: bytes[{header}]  {outer} }
    """
  name = if outer == array { "e.p" } else { "r.p" }
  sizes = starts.map(start => (-start).floor_mod(align))
  var possible: List<Text> = sizes.map(size => "{size.with_noun("byte", "bytes")} of {name}")
  if sizes.any(size => size > 0) { possible.push("{name} isn't all zeros") }

  // With the highest count, a file that lacks the first item's only byte of padding has no items.
  cuts_all_items = fewest == most and inner.starts_with("p") and sizes == [0, 1]
  if sizes.any(size => size > 0) and not cuts_all_items {
    possible.push("the file ends before {name} is complete")
  }

  expect_files(text, 500, possible)
}

test "the most padding is found, however large the alignment" (seed: u32) {
  var rng = random.new(seed)
  align = 2 + rng.below(5000)
  text = "record r \{ h: bytes[{1 + rng.below(99)}]  n: u16le in 0..6000  d: bytes[n]  p: align {align} }"
  expect untested(text, 20_000).filter(what => what.contains("r.p")) == []
}

// Returns an `in` that lists the values, and some others that may be out of reach.
fn listing(edit rng: Rng, values: [Int], others_below: Int) -> Text {
  var all = Set.of(values).keys()
  for _ in 0..rng.below(4) { all.push_unique(rng.below([3, others_below][rng.below(2)])) }
  "in {all.map(value => "{value}").join(", ")}"
}

test "sizes have each listed value that real files have, and all rules around them" (seed: u32) {
  set_time_limit(120s)
  var rng = random.new(seed), fields = "", possible: List<Text> = ["r.m.magic", "no_trailing"]
  item = [1, 1, 2, 4, 7][rng.below(5)]
  var totals = List.filled(1 + rng.below(3), 3)
  for i in 0..1 + rng.below(2) {
    sizes = totals.map(_ => 2 + item * rng.below(100))
    fields.add(" s{i}: u16le {listing(edit rng, sizes, 900)} size of d{i}  d{i}: list")
    for file, size in sizes {
      totals[file] += 2 + size
      possible.push("r.s{i} = {size} (")
    }
  }

  whole = if rng.below(2) == 0 { listing(edit rng, totals, 1500) } else { Text("") }
  if whole != "" { possible += totals.map(total => "r.s = {total} (") }
  text = """
    record item \{ b: bytes[{item}] }
    record list \{ n: u16le  d: item[n] }
    record r \{ m: "M"  s: u16le {whole} size of this record {fields} }
    """
  expect_files(text, 1500, possible)
}

// Each part lies in a slot of 40 bytes, and `slots` has those of one real file after another.
fn check_parts_in_slots(edit rng: Rng, slots: [List<Int>]) {
  var fields = "", possible: List<Text> = ["r.m.magic", "no_trailing"]
  var records: Text = `record text { n: u8 in 1..9  d: bytes[n]  p: align 4  m: "T" }`
  for i in 0..slots[0].size {
    align = [1, 1, 2, 8][rng.below(4)]
    (base, origin) = [(0, "file"), (8, "record")][rng.below(2)]
    offsets = Set.of(slots.map(file => 40 * file[i] + 48 - base)).keys()
    part: List<Text> = ["x{i}", "x{i}[k{i}]", "choice k{i} \{ 0: nothing  1: x{i} }"]
    records.add("\nrecord x{i} \{ m: \"XY\"  t: text }")
    fields.add(" k{i}: u8  o{i}: u16le {listing(edit rng, offsets, 400)}")
    fields.add(" d{i}: {part[rng.below(3)]} at o{i} from this {origin} align {align}")
    possible += offsets.map(offset => "parts.o{i} = {offset} (")
    possible += ["x{i}.m.magic", "a gap before parts.d{i}", "parts.o{i}.range"]
  }

  text = """
    {records}
    record parts \{ {fields} }
    record r \{ m: "M"[8]  parts: parts }
    """
  expect_files(
    text,
    500,
    possible + ["text.n = 9 (", "text.n.range", "text.m.magic", "text.p.padding"],
  )
}

test "offsets have each listed value that real files have, and all rules of their parts" (
  seed: u32,
) {
  set_time_limit(120s)
  var rng = random.new(seed)
  parts = 1 + rng.below(3)
  slots = List.filled_by(1 + rng.below(3), _ => List.filled_by(parts, i => 3 * i + rng.below(3)))
  check_parts_in_slots(edit rng, slots)
}

// The parts fill a real file in any order, with no room to spare. An entry has a part of its own,
// which may lie before it.
test "parts that a real file has in any order get their offsets, and their rules" (seed: u32) {
  set_time_limit(120s)
  var rng = random.new(seed), sizes = List.filled_by(2 + rng.below(4), _ => 1 + rng.below(90))
  sizes.push(3)
  var order = List.filled_by(sizes.size, i => i), starts = List.filled(sizes.size, 0)
  var end = 1 + 2 * (sizes.size - 1), fields: List<Text> = []
  rng.shuffle(edit order)
  for i in order { (starts[i], end) = (end, end + sizes[i]) }

  var possible: List<Text> = ["r.m.magic", "no_trailing", "entry.m.magic"]
  for i, start in starts {
    allowed: List<Text> = ["{start}", "0, {start}", "0..{start}", "{start}..999"]
    part = if i == sizes.size - 1 { "entry" } else { "\"{i}\"[{sizes[i]}]" }
    fields.push("o{i}: u16le in {allowed[rng.below(4)]}  d{i}: {part} at o{i}")
    possible.push("{if i == 0 { "entry" } else { "r" }}.o{i} = {start} (")
    possible.push("{if i == 0 { "entry" } else { "r" }}.d{i}.magic")
  }

  text = "record entry \{ m: \"E\"  {fields[0]} } record r \{ m: \"M\"  {fields[1..].join("  ")} }"
  expect_files(text, 1100, possible)
}

test "a size of the file that only spare bytes can give costs no rule and no limit" (seed: u32) {
  var rng = random.new(seed)
  (low, high) = (100 + rng.below(50), 160 + rng.below(90))
  allowed: List<Text> = ["{low}..{high}", "0, {low}..{high}", "{low}, {low + 1}, {high}"]
  inner = ["", "s: u16le in 90..300 size of this file"][rng.below(2)]
  items = ["e: entry", "e: entry[2]", "n: u8 in 0..2  e: entry[n]", "o: u8 in 0, 20  e: entry at o"]
  text = """
    allow trailing
    record entry \{ v: u8 in 1..3  {inner}  n: u8 in 0..5  d: bytes[n]  p: align 4 }
    record r \{ m: "M"  s: u8 in {allowed[rng.below(3)]} size of this file  {items[rng.below(4)]}
               c: u8 checksum sum of this file }
    """
  var possible: List<Text> = ["r.m.", "r.s.", "r.c.", "r.s is", "entry.v", "entry.n"]
  possible += [low - 1, low, high, high + 1].map(size => "r.s = {size} (")
  expect_files(text, 300, possible + ["entry.p.padding", "3 bytes of entry.p"])
}

test "parts that can only point at bytes in use cost no rule and no limit" (seed: u32) {
  set_time_limit(120s)
  var rng = random.new(seed), fields = "", possible: List<Text> = ["r.m.", "r.v", "no_trailing"]
  for i in 0..1 + rng.below(3) {
    (part, rules, start): (Text, List<Text>, Int) = match rng.below(5) {
      0 => ("bytes[{1 + rng.below(60)}]", [], rng.below(9))
      1 => ("bytes[k{i}]", ["r.k{i}"], rng.below(9))
      2 => ("u16le[k{i}]", ["r.k{i}"], rng.below(9))
      3 => ("\"X\"[2]", ["r.d{i}.magic"], 2 + 6 * i)
      else => ("text", ["text.n", "text.m."], 2 + 6 * i)
    }

    allowed: List<Text> = ["in {start}", "in 0..{start}", listing(edit rng, [start], 3)]
    fields.add(" k{i}: u8 in 1..9  o{i}: u8 {allowed[rng.below(3)]}  d{i}: {part} at o{i}")
    possible += rules + ["r.o{i} = {start} (", "r.o{i}.range", "r.d{i} shares"]
  }

  text = """
    allow overlap {["", "allow trailing"][rng.below(2)]}
    record text \{ m: "T"  n: u8 in 1..3  d: bytes[n] }
    record r \{ m: "M"  v: u8 in 1..3  h: bytes[20] {fields}  last: text }
    """
  expect_files(text, 100, possible)
}
