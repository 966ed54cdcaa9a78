// A slow and plain reader, which follows README.md's table of rules a byte at a time. It says what
// it finds in the words of expected.tsv.
import ./arithmetic
import ./sketches { Integer, SizeOf, Sketch }
import ./wording { Place }

// A fault comes once for each place where its rule is broken.
pub data Reading { faults: List<Fault> = [], boundaries: Set<Text> = Set() }
pub data Fault { rule: Text, words: Text }

// Whether the file is a fair example of the boundary or the fault.
pub fn Reading.shows(self, words: Str) -> Bool {
  match @faults {
    [] => @boundaries.has(words)
    [fault] => fault.words == words
    else => false
  }
}

pub fn Reading.has_shared_bytes(self) -> Bool {
  @boundaries.any(words => words.ends_with(wording.shared("")))
}

// Returns the name of each broken rule, sorted, and once for each place where it's broken.
pub fn broken_rules(sketch: Sketch, bytes: [u8]) -> List<Text> {
  read_file(sketch, bytes).faults.map(fault => fault.rule).sorted()
}

pub fn read_file(sketch: Sketch, bytes: [u8]) -> Reading {
  var model = Model { sketch, bytes }
  if bytes.is_empty() { model.shortfall = "the file is empty" }
  model.read_record(sketch.records.size - 1)
  model.furthest = model.at
  var next = 0
  while next < model.pointers.size {
    (instance, f) = model.pointers[next]
    model.follow(instance, f)
    next += 1
  }

  for instance in 0..model.instances.size {
    model.check_sizes(instance)
    model.check_checksums(instance)
    model.count_records(instance)
  }

  var reading = copy model.reading
  for (place, step) in model.steps_before_parts {
    if not step.any(at => at < 0 or model.positions_read.has(at)) {
      reading.boundaries.add("a gap before {place.name()}")
    }
  }

  if model.shortfall is some(words) { reading.faults.push(Fault { rule: "complete", words }) }
  if model.furthest < bytes.size and not sketch.allows_trailing {
    reading.faults.push(Fault { rule: "no_trailing", words: "a byte follows the last field" })
  }

  if model.furthest < bytes.size and sketch.allows_trailing {
    reading.boundaries.add(wording.spare_byte)
  }

  reading.boundaries.add("an ordinary file")
  reading
}

type Instance {
  record: Int,
  start: Int,
  values: Map<Int, i128> = Map(),
  positions: Map<Int, List<Int>> = Map(),  // of each field's bytes
  records_held: Map<Int, Int> = Map(),     // by each choice
}

type Model {
  sketch: Sketch,
  bytes: List<u8>,
  at: Int = 0,
  furthest: Int = 0,        // where the furthest part so far ends, even if it's empty
  shortfall: Text? = none,  // how the file first fell short
  positions_read: List<Int> = [],
  empty_parts: List<Int> = [],
  steps_before_parts: List<(Place, List<Int>)> = [],  // the bytes that a gap would leave unused
  instances: List<Instance> = [],
  pointers: List<(Int, Int)> = [],
  reading: Reading = Reading {},
}

fn Model.place(self, instance: Int, f: Int) -> Place { Place { r: @instances[instance].record, f } }

fn Model.report(edit self, place: Place, clause: Str, problem: Str) {
  name = place.name()
  @reading.faults.push(Fault { rule: "{name}.{clause}", words: problem.replace("NAME", name) })
}

// Returns as many of the field's next bytes as there are.
fn Model.next_bytes(edit self, place: Place, count: Int) -> List<u8> {
  var found = List<u8>()
  while found.size < count and @bytes.get(@at) is some(byte) {
    found.push(byte)
    @positions_read.push(@at)
    @at += 1
  }

  if found.size < count and @shortfall is none {
    @shortfall = "the file ends before {place.name()} is complete"
  }

  found
}

fn Model.read_record(edit self, record: Int) {
  instance = @instances.size
  @instances.push(Instance { record, start: @at })
  for f, field in copy @sketch.records[record] {
    if field.at is none { @read_field(instance, f) } else { @pointers.push((instance, f)) }
  }
}

fn Model.read_field(edit self, instance: Int, f: Int) {
  place = @place(instance, f)
  field = @sketch.records[place.r][f]
  start = @at
  was_short = @shortfall is not none
  count: i128 = match field.repeat {
    :once => 1
    :times(times) => times
    :by_field(counter) => @instances[instance].values.get(counter) else 0
  }

  // An item takes a byte or more, so this many will run into the end.
  for _ in 0..Int(min(count, @bytes.size - start + 1)) {
    match field.kind {
      :integer(integer) => @read_integer(instance, f, integer)
      :bytes => _ = @next_bytes(place, 1)
      :magic(magic) => @read_magic(place, magic)
      :align(align) => @read_padding(place, align)
      :record(record) => @read_record(record)
      :choice(tag, records) => for value, record in records {
        if @instances[instance].values.get(tag) == value and record is some(r) {
          @read_record(r)
          @instances[instance].records_held.increment(f)
        }
      }
    }
  }

  @instances[instance].positions[f] = List.filled_by(@at - start, i => start + i)
  if field.kind is :choice(tag, records)
      and @instances[instance].values.get(tag) is some(value)
      and records.get(value) is some(record)
      and (record is none or @at > start) {
    @reading.boundaries.add(wording.value(@sketch, @place(instance, tag), value))
  }

  has_no_items = @at == start and @shortfall is not none and not was_short
  if has_no_items
      and count > 1
      and field.repeat is :by_field(counter)
      and count == wording.highest(@sketch, @place(instance, counter)) {
    @shortfall = "{place.name()} has its highest count, but the file ends before its first item"
  }
}

fn Model.read_magic(edit self, place: Place, magic: [u8]) {
  for i, byte in @next_bytes(place, magic.size) {
    if byte != magic[i] { return @report(place, "magic", "byte {i} of NAME is wrong") }
  }
}

fn Model.read_padding(edit self, place: Place, align: Int) {
  padding = @next_bytes(place, @at.round_up(align) - @at)
  if padding.any(byte => byte != 0) { @report(place, "padding", "NAME isn't all zeros") }
  @reading.boundaries.add(wording.padding(place, padding.size))
}

fn Model.read_integer(edit self, instance: Int, f: Int, integer: Integer) {
  place = @place(instance, f)
  var digits = @next_bytes(place, integer.width)
  if digits.size < integer.width { return }
  if not integer.is_big { digits.reverse() }
  var value: i128 = if integer.is_signed and digits[0] >= 128 { -1 } else { 0 }
  for digit in digits { value = value * 256 + digit }

  @instances[instance].values[f] = value
  if integer.checksum is not none { return }
  words = wording.value(@sketch, place, value)
  if not wording.allows(@sketch, place, value) {
    @reading.faults.push(Fault { rule: wording.value_rule(@sketch, place), words })
  } else if wording.alternatives(@sketch, place) is none {
    @reading.boundaries.add(words)  // An alternative waits until it has been read.
  }
}

fn Model.follow(edit self, instance: Int, f: Int) {
  owner = copy @instances[instance]
  place = @place(instance, f)
  at = @sketch.records[owner.record][f].at else panic("an offset should point at the field")
  offset = owner.values.get(at.offset) else return
  position = offset + if at.is_relative { owner.start } else { 0 }
  if position % at.align != 0 {
    @report(place, "aligned", "NAME is misaligned by {position % at.align}")
  }

  if position > @bytes.size {
    has_higher = offset + at.align <= wording.highest(@sketch, @place(instance, at.offset))
    suffix = if has_higher { "" } else { ", at the highest offset" }
    return @report(place, "in_bounds", "NAME starts past the end of the file{suffix}")
  }

  earlier = Set.of(@positions_read)
  first = @positions_read.size
  @at = Int(position)
  @read_field(instance, f)
  overlaps = @positions_read[first..].any(each => earlier.has(each))
  if overlaps and @sketch.allows_overlap { @reading.boundaries.add(wording.shared(place.name())) }
  if overlaps and not @sketch.allows_overlap {
    @report(place, "separate", "NAME overlaps another part of the file")
  }

  // After a gap, the part could have started a whole step of its alignment sooner.
  if @at == position {
    @empty_parts.push(@at)
  } else if not @empty_parts.any(empty => position - at.align < empty <= position) {
    @steps_before_parts.push((place, List.filled_by(at.align, i => Int(position) - 1 - i)))
  }

  @furthest = max(@furthest, @at)
}

fn Model.count_records(edit self, instance: Int) {
  owner = copy @instances[instance]
  for f, count in owner.values {
    place = @place(instance, f)
    choices = wording.optional_choices(@sketch, place)
    if not choices.is_empty()
        and choices.all(each => owner.records_held.get(each).map(held => i128(held)) == count) {
      @reading.boundaries.add(wording.with_records(@sketch, place, count))
    }
  }
}

// Returns the positions of the bytes that a size counts, or none if their part wasn't read.
fn Model.positions_of(self, instance: Int, extent: SizeOf) -> List<Int>? {
  owner = @instances[instance]
  fields = @sketch.records[owner.record]
  (first, last) = match extent {
    :file => return List.filled_by(@bytes.size, i => Int(i))
    :field(field) => return owner.positions.get(field)
    :record => (0, fields.size - 1)
    :run(from, to) => (from, to)
  }

  owner.positions
    .filter((f, _) => first <= f <= last and fields[f].at is none)
    .values()
    .flat_map(each => each)
}

fn Model.check_checksums(edit self, instance: Int) {
  owner = copy @instances[instance]
  for f, stored in owner.values {
    place = @place(instance, f)
    Integer { checksum: some(checksum), width, .. } = wording.integer(@sketch, place) else continue
    covered = @positions_of(instance, checksum.of) else continue
    bytes = covered.map(at => if owner.positions[f].has(at) { u8(0) } else { @bytes[at] })
    actual = checksum.formula.value(width, bytes)
    if stored == actual { continue }
    difference = (stored - actual).abs()
    @report(
      place,
      "checksum",
      if stored == 0 {
        "NAME is left as 0"
      } else if difference == 1 and stored / 2 == actual / 2 {
        "the lowest bit of NAME is wrong"
      } else if difference == arithmetic.power_of_two(8 * width - 1) {
        "the highest bit of NAME is wrong"
      } else {
        "NAME is wrong"
      },
    )
  }
}

fn Model.check_sizes(edit self, instance: Int) {
  owner = copy @instances[instance]
  fields = copy @sketch.records[owner.record]
  for f, stated in owner.values {
    :integer(Integer { size_of: some(size_of), .. }) = fields[f].kind else continue
    actual = @positions_of(instance, size_of)?.size else continue
    place = @place(instance, f)
    if stated < actual {
      @report(place, "size", "NAME is {actual - stated} too small")
    }

    if stated > actual {
      @report(place, "size", "NAME is {stated - actual} too large")
    }
  }
}
