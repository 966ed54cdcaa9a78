// A plain model of when a sketch's checksums cover each other. It lists each place where one can
// be in a file, with two items for an array that can have more than one.
import ./sketches { Integer, Field, SizeOf, Sketch }
import ./wording { Place }

// One field on the way down from the file's record, with its tag's value and the item's number.
type Step { place: Place, tag: i128, item: Int }
type Use { path: List<Step>, of: SizeOf }

pub fn has_ring(sketch: Sketch) -> Bool {
  var left = uses_in(sketch, sketch.records.size - 1, [])
  while left.find_where(a => not left.any(b => covers(sketch, a, b))) is some(at) {
    _ = left.remove(at)
  }

  not left.is_empty()
}

fn uses_in(sketch: Sketch, r: Int, above: [Step]) -> List<Use> {
  var uses = List<Use>()
  for f, field in sketch.records[r] {
    place = Place { r, f }
    if field.kind is :integer(Integer { checksum: some(checksum), .. }) {
      uses.push(Use { path: above + [Step { place, tag: 0, item: 0 }], of: checksum.of })
    }

    held: List<(i128, Int?)> = match field.kind {
      :record(record) => [(0, record)]
      :choice(_, records) => records.map((tag, record) => (tag, record))
      else => []
    }

    repeats = (field.repeat is :times(times) and times > 1)
      or (field.repeat is :by_field(count) and wording.highest(sketch, Place { r, f: count }) > 1)
    for (tag, record) in held {
      inner = record else continue
      for item in 0..if repeats { 2 } else { 1 } {
        uses += uses_in(sketch, inner, above + [Step { place, tag, item }])
      }
    }
  }

  uses
}

fn covers(sketch: Sketch, a: Use, b: Use) -> Bool {
  if a.path == b.path or not can_meet(a, b) { return false }
  if a.of is :file { return true }
  depth = a.path.size - 1
  if b.path.size <= depth or b.path[..depth] != a.path[..depth] { return false }
  f = b.path[depth].place.f
  takes_room = b.path[depth..].map(step => sketch.records[step.place.r][step.place.f].at is none)
  is_named = match a.of {
    :file => true
    :record => takes_room[0]
    :field(field) => f == field
    :run(first, last) => takes_room[0] and first <= f <= last
  }

  is_named and not takes_room[1..].has(false)
}

// Two uses can be in one file unless they need different values of one tag.
fn can_meet(a: Use, b: Use) -> Bool {
  for depth, step in a.path {
    other = b.path[depth]
    if step != other { return step.place != other.place or step.tag == other.tag }
  }

  true
}
