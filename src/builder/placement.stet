// Chooses where each part of a file lies, from the parts' sizes and what their offsets allow.
import ../layouts { Alignment, FieldId, Layout }
import ../numbers { Values }
import ./needs { Need }

const max_attempts = 8
const work_of_placing = 16  // Placing a part takes about as long as writing this many fields.

// The parts divide this among them. So very many get one attempt, and each looks at few places.
const ample_effort = 10_000
const min_hops = 2

// The room that a part takes depends on where it starts, so each padding counts as one byte here.
pub data Body { size: Size, paddings: List<(Size, Alignment)>, is_cut: Bool }

// The bodies are numbered in the order of reading. The file's own record is 0.
pub data Part {
  field: FieldId,
  body: Body,
  holder: Size,        // the body that has its offset
  record_start: Size,  // within that body
  skip: i128,          // how many of the places that would suit it to pass over
  need: Need,
  offsets: Values?,  // those that the need asks for
}

pub data Places { starts: List<i128>, work: Int }

// Each part in turn gets the first free place that its offset allows, starting with the one that
// has to end soonest. Those that find none go first in the next attempt. If every attempt leaves
// some out, they get other places, which the builder counts as strain. But given `shared_room`, the
// parts that have no place of their own within that many bytes share with others.
pub fn choose(layout: Layout, header: Body, parts: [Part], shared_room: i128?) -> Places {
  var turns = first_turns(parts), latest = attempt(layout, header, parts, turns), best = latest
  var attempts = 1, moved_up = List<Size>()
  while not latest.misfits.is_empty()
      and latest.misfits != moved_up
      and attempts < min(max_attempts, ample_effort / parts.size) {
    moved_up = latest.misfits
    for index in moved_up {
      if not parts[index].waits_for_earlier() { turns[index] = -attempts }
    }

    latest = attempt(layout, header, parts, turns)
    attempts += 1
    if latest.strain < best.strain { best = latest }
  }

  if shared_room is some(room) and (best.strain > 0 or best.end > room) {
    best = attempt(layout, header, parts, first_turns(parts), shared_room)
    attempts += 1
  }

  Places { starts: best.starts, work: attempts * parts.size * work_of_placing }
}

// A reader only blames a cut or an overlap on this part if it has met the others that are involved.
fn Part.waits_for_earlier(self) -> Bool { @body.is_cut or @need is :overlap | :overlap_at_end }

// A part with a lower turn is placed sooner, whatever its offset allows.
fn first_turns(parts: [Part]) -> List<Int> {
  waiting = parts.find_where(part => part.waits_for_earlier()) else parts.size
  List.filled_by(parts.size, index => 1 + (index - waiting).sign())
}

type Attempt { starts: List<i128>, misfits: List<Size> = [], strain: i128 = 0, end: i128 = 0 }

fn attempt(
  layout: Layout,
  header: Body,
  parts: [Part],
  turns: [Int],
  shared_room: i128? = none,
) -> Attempt {
  var placer = Placer { layout, parts, turns, shared_room, bases: List.filled(parts.size, i128(0)) }

  var outcome = Attempt { starts: List.filled(parts.size, i128(0)) }
  for index, part in parts {
    if not layout.pointer(part.field).is_from_record { placer.enqueue(index) }
  }

  placer.occupy(0, header, 0, 0)
  while placer.queue.pop(is_sooner) is some((_, _, index)) {
    if parts[index].need is :left_out { continue }
    start = placer.place(index)
    outcome.starts[index] = start
    strain = placer.strain(index, start)
    if strain > 0 { outcome.misfits.push(index) }
    outcome.strain += strain
  }

  outcome.end = placer.end()
  outcome
}

// A part's turn, where it has to end by, and its index.
type Urgency = (Int, i128, Size)

fn is_sooner(a: Urgency, b: Urgency) -> Bool { a < b }

// The bytes from `start` up to `end`, which may be beyond any file.
type Taken { start: i128, end: i128 }

type Placer {
  layout: read Layout,
  parts: [Part],
  turns: [Int],
  shared_room: i128?,
  queue: Heap<Urgency> = Heap(),  // the parts that have no place yet, and whose bases are known
  bases: List<i128>,  // where each part's offset counts from, once its holder has a place
  taken: List<Taken> = [],  // in order, with room between them
  twins: Map<FieldId, i128> = Map(),  // where a part of each field starts
  cut: i128? = none,
}

// Returns how much longer the body is than its size says, up to each padding in turn.
fn Body.growth(self, start: i128) -> List<i128> {
  var total = i128(0)
  @paddings.map(((at, alignment)) => {
    total += (-(start + at + total)).floor_mod(alignment) - 1
    total
  })
}

// A body that's cut in its padding lacks that one byte, even where there's no padding to cut.
fn Body.end(self, start: i128) -> i128 { start + max(@size + (@growth(start).last() else 0), 0) }

fn Placer.enqueue(edit self, index: Size) {
  latest_end = @bases[index] + @offsets(index).highest() + @parts[index].body.size
  @queue.push((@turns[index], latest_end, index), is_sooner)
}

fn Placer.place(edit self, index: Size) -> i128 {
  part = @parts[index]
  start = if part.body.size == 0 and not part.body.is_cut {
    @within_cut(@allowed_place(index, 0, part.skip))
  } else if part.need is :overlap_at_end {
    // Even if this shares nothing, the search can then move the parts before toward it.
    @allowed_place(index, @end() - @layout.pointer(part.field).alignment, part.skip)
  } else if @has_to_share(index) and @shared_place(index) is some(shared) {
    shared
  } else {
    @within_cut(@free_place(index, part.skip))
  }

  @twins[part.field] = start
  @occupy(index + 1, part.body, start, @gap_before(part))
  start
}

// What's read after a cut may be missing, and then it starts at the end of the file.
fn Placer.within_cut(self, start: i128) -> i128 { min(start, @cut else start) }

fn Placer.has_to_share(self, index: Size) -> Bool {
  if @parts[index].need is :overlap { return true }
  room = @shared_room else return false
  start = @within_cut(@free_place(index, 0))
  not @allows(index, start) or @within_cut(@parts[index].body.end(start)) > room
}

fn Placer.gap_before(self, part: Part) -> Int {
  if part.need is :gap { @layout.pointer(part.field).alignment } else { 0 }
}

// Returns the first place at or after `from` that the offset allows, once `skip` of them are passed
// over. If they run out, it goes on to places that aren't allowed.
fn Placer.allowed_place(self, index: Size, from: i128, skip: i128 = 0) -> i128 {
  (part, base) = (@parts[index], @bases[index])
  alignment = @layout.pointer(part.field).alignment
  lowest = max(from, base)
  first = lowest + (part.need.excess() - lowest).floor_mod(alignment) - base
  base + @offsets(index).step_through(first, alignment, skip)
}

fn Placer.offsets(self, index: Size) -> read Values {
  if @parts[index].offsets is some(values) { return values }
  @layout.number(@layout.pointer(@parts[index].field).offset).allowed
}

fn Placer.end(self) -> i128 { @taken.last()?.end else 0 }

// Returns the first bytes in use that end after `start`.
fn Placer.taken_after(self, start: i128) -> Taken? {
  try @taken.get(@taken.partition_point(each => each.end <= start))
}

fn Placer.free_place(self, index: Size, skip: i128) -> i128 {
  first = @next_free(index, if @parts[index].body.is_cut { @end() } else { 0 })
  if skip == 0 { return first }

  // Moving within a hole wouldn't show the search that this can make the file longer.
  last = @next_free(index, @end())
  @next_free(
    index,
    if last > first and @allows(index, last) {
      @allowed_place(index, last, skip - 1)
    } else {
      @allowed_place(index, first, skip)
    },
  )
}

fn Placer.next_free(self, index: Size, from: i128) -> i128 {
  (body, gap) = (@parts[index].body, @gap_before(@parts[index]))
  var start = @allowed_place(index, from)
  for _ in 0..min_hops + ample_effort / @parts.size {
    other = @taken_after(start - gap) else return start
    if body.end(start) <= other.start { return start }
    start = @allowed_place(index, other.end + gap)
  }

  @allowed_place(index, max(start, @end() + gap))
}

// Returns a place that the offset allows, where the part shares bytes. It's most likely to agree
// with a part of the same shape, so their starts come first.
fn Placer.shared_place(self, index: Size) -> i128? {
  part = @parts[index]
  var left = part.skip, from = i128(0)
  for field, start in @twins {
    is_twin = @layout.fields[field].shape == @layout.fields[part.field].shape
    if not is_twin or not @allows(index, start) { continue }
    if left == 0 { return start }
    left -= 1
  }

  loop {
    start = @allowed_place(index, from)
    if not @allows(index, start) { return none }
    other = try @taken_after(start)
    shortfall = other.start + 1 - part.body.end(start)
    if shortfall <= 0 and left == 0 { return start }
    if shortfall <= 0 { left -= 1 }
    from = start + max(shortfall, 1)
  }
}

fn Placer.allows(self, index: Size, start: i128) -> Bool { @strain(index, start) == 0 }

// Returns how far the place is from one that the offset allows.
fn Placer.strain(self, index: Size, start: i128) -> i128 {
  is_aligned = @allowed_place(index, start) == start
  max(@offsets(index).distance_to(start - @bases[index]), if is_aligned { 0 } else { 1 })
}

// Marks a body's bytes as taken, with the gap before it, and settles where its records start.
fn Placer.occupy(edit self, number: Size, body: Body, start: i128, gap: Int) {
  growth = body.growth(start)
  for index in @held_by(number) {
    part = @parts[index]
    if not @layout.pointer(part.field).is_from_record { continue }
    before = body.paddings.partition_point(each => each.0 < part.record_start)
    @bases[index] = start + part.record_start + (growth.get(before - 1) else 0)
    @enqueue(index)
  }

  var taken = Taken { start: start - gap, end: body.end(start) }
  if body.is_cut { @cut = taken.end }
  if taken.end == start { return }
  first = @taken.partition_point(each => each.end < taken.start)
  last = @taken.partition_point(each => each.start <= taken.end)
  for other in @taken[first..last] {
    taken = Taken { start: min(taken.start, other.start), end: max(taken.end, other.end) }
  }

  @taken.remove_range(first, last)
  @taken.insert(first, taken)
}

// Returns the parts whose offsets are in a body, which are read one after another.
fn Placer.held_by(self, number: Size) -> List<Size> {
  first = @parts.partition_point(part => part.holder < number)
  List.filled_by(@parts.partition_point(part => part.holder <= number) - first, at => first + at)
}
