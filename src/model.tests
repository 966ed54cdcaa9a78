// A slow and plain reader, which follows README.md's table of rules a byte at a time.
import ./sketches { Integer, Sketch }

// Returns the name of each broken rule, sorted, and once for each place where it's broken.
pub fn broken_rules(sketch: Sketch, bytes: [u8]) -> List<Text> {
  var model = Model { sketch, bytes }
  model.read_record(sketch.records.size - 1)
  var furthest = model.at, next = 0
  while next < model.pointers.size {
    (instance, f) = model.pointers[next]
    furthest = max(furthest, model.follow(instance, f) else 0)
    next += 1
  }

  for instance in 0..model.instances.size { model.check_sizes(instance) }
  if model.is_short { model.broken.push("complete") }
  if furthest < bytes.size and not sketch.allows_trailing { model.broken.push("no_trailing") }
  model.broken.sorted()
}

type Instance {
  record: Int,
  start: Int,
  values: Map<Int, i128> = Map(),
  sizes: Map<Int, Int> = Map(),
}

type Model {
  sketch: Sketch,
  bytes: List<u8>,
  at: Int = 0,
  is_short: Bool = false,
  positions_read: List<Int> = [],
  instances: List<Instance> = [],
  pointers: List<(Int, Int)> = [],
  broken: List<Text> = [],
}

fn Model.report(edit self, instance: Int, f: Int, clause: Str) {
  @broken.push("r{@instances[instance].record}.f{f}.{clause}")
}

// Returns as many of the next bytes as there are.
fn Model.next_bytes(edit self, count: Int) -> List<u8> {
  var found = List<u8>()
  while found.size < count and @bytes.get(@at) is some(byte) {
    found.push(byte)
    @positions_read.push(@at)
    @at += 1
  }

  if found.size < count { @is_short = true }
  found
}

fn Model.read_record(edit self, record: Int) {
  instance = @instances.size
  @instances.push(Instance { record, start: @at })
  for f, part in copy @sketch.records[record] {
    if part.at is none { @read_field(instance, f) } else { @pointers.push((instance, f)) }
    if part.kind is :choice(tag, records) and @instances[instance].values.get(tag) is some(value) {
      if not records.has(value) { @report(instance, tag, "tag") }
    }
  }
}

fn Model.read_field(edit self, instance: Int, f: Int) {
  part = @sketch.records[@instances[instance].record][f]
  start = @at
  count: i128 = match part.repeat {
    :once => 1
    :times(times) => times
    :by_field(field) => @instances[instance].values.get(field) else 0
  }

  // An item takes a byte or more, so this many will run into the end.
  for _ in 0..Int(min(count, @bytes.size - start + 1)) {
    match part.kind {
      :integer(integer) => @read_integer(instance, f, integer)
      :bytes => _ = @next_bytes(1)
      :magic(magic) => if not magic.starts_with(@next_bytes(magic.size)) {
        @report(instance, f, "magic")
      }
      :align(align) => if @next_bytes(@at.round_up(align) - @at).any(byte => byte != 0) {
        @report(instance, f, "padding")
      }
      :record(record) => @read_record(record)
      :choice(tag, records) => for value, record in records {
        if @instances[instance].values.get(tag) == value and record is some(r) { @read_record(r) }
      }
    }
  }

  @instances[instance].sizes[f] = @at - start
}

fn Model.read_integer(edit self, instance: Int, f: Int, integer: Integer) {
  var digits = @next_bytes(integer.width)
  if digits.size < integer.width { return }
  if not integer.is_big { digits.reverse() }
  var value: i128 = if integer.is_signed and digits[0] >= 128 { -1 } else { 0 }
  for digit in digits { value = value * 256 + digit }

  @instances[instance].values[f] = value
  is_allowed =
    integer.ranges.is_empty() or integer.ranges.any(((low, high)) => low <= value <= high)
  if not is_allowed { @report(instance, f, "range") }
}

// Returns where the part ends, if it can be read.
fn Model.follow(edit self, instance: Int, f: Int) -> Int? {
  owner = copy @instances[instance]
  at = try @sketch.records[owner.record][f].at
  position = (try owner.values.get(at.offset)) + if at.is_relative { owner.start } else { 0 }
  if position % at.align != 0 { @report(instance, f, "aligned") }
  if position > @bytes.size {
    @report(instance, f, "in_bounds")
    return none
  }

  earlier = Set.of(@positions_read)
  first = @positions_read.size
  @at = Int(position)
  @read_field(instance, f)
  if not @sketch.allows_overlap and @positions_read[first..].any(each => earlier.has(each)) {
    @report(instance, f, "separate")
  }

  @at
}

fn Model.check_sizes(edit self, instance: Int) {
  owner = copy @instances[instance]
  parts = copy @sketch.records[owner.record]
  for f, stated in owner.values {
    :integer(Integer { size_of: some(size_of), .. }) = parts[f].kind else continue
    actual = match size_of {
      :file => @bytes.size
      :record => owner.sizes.filter((each, _) => parts[each].at is none).values().sum()
      :field(field) => owner.sizes.get(field) else continue
      :run(first, last) => {
        owner.sizes
          .filter((each, _) => first <= each <= last and parts[each].at is none)
          .values()
          .sum()
      }
    }

    if stated != actual { @report(instance, f, "size") }
  }
}
