// What the two lists should call a number in a sketch, worked out without the program's code.
import ./sketches { Integer, Sketch }

// The field `f` of the record `r`.
pub data Place { r: Int, f: Int }

pub fn Place.name(self) -> Text { "r{@r}.f{@f}" }

// Returns the alternatives that the field selects among, if it's a tag.
pub fn alternatives(sketch: Sketch, place: Place) -> Map<i128, Int?>? {
  for field in sketch.records[place.r] {
    if field.kind is :choice(tag, records) and tag == place.f { return records }
  }

  none
}

pub fn integer(sketch: Sketch, place: Place) -> Integer {
  :integer(found) = sketch.records[place.r][place.f].kind else panic("it should be an integer")
  found
}

// Returns the ranges of an integer's allowed values, sorted.
pub fn ranges(sketch: Sketch, place: Place) -> List<(i128, i128)> {
  if alternatives(sketch, place) is some(records) {
    return records.map((tag, _) => (tag, tag)).sorted()
  }

  number = integer(sketch, place)
  if number.ranges.is_empty() { [number.limits()] } else { number.ranges.sorted() }
}

pub fn lowest(sketch: Sketch, place: Place) -> i128 { ranges(sketch, place)[0].0 }
pub fn highest(sketch: Sketch, place: Place) -> i128 { ranges(sketch, place).reversed()[0].1 }

pub fn allows(sketch: Sketch, place: Place, value: i128) -> Bool {
  ranges(sketch, place).any(((low, high)) => low <= value <= high)
}

pub fn value_rule(sketch: Sketch, place: Place) -> Text {
  "{place.name()}.{if alternatives(sketch, place) is none { "range" } else { "tag" }}"
}

pub fn value(sketch: Sketch, place: Place, number: i128) -> Text {
  "{place.name()} = {number} ({note(sketch, place, number)})"
}

fn note(sketch: Sketch, place: Place, number: i128) -> Text {
  if alternatives(sketch, place) is some(records) {
    held = records.get(number) else return "unknown tag"
    return "selects {held.map(r => "r{r}") else "nothing"}"
  }

  (low, high) = (lowest(sketch, place), highest(sketch, place))
  if number < low { return "below the minimum" }
  if number > high { return "above the maximum" }
  if low == high { return "only value" }
  if number == low { return "minimum" }
  if number == high { return "maximum" }
  if not allows(sketch, place, number) { return "not listed" }
  is_end = ranges(sketch, place).any(range => number == range.0 or number == range.1)
  if is_end { "listed" } else { "nearest found to a limit" }
}

// Returns the choices that the field counts, and that have both `nothing` and a record.
pub fn optional_choices(sketch: Sketch, place: Place) -> List<Int> {
  fields = sketch.records[place.r]
  List.filled_by(fields.size, f => Int(f)).filter(f => {
    fields[f].repeat == :by_field(place.f)
      and fields[f].kind is :choice(_, records)
      and 0 < records.count((_, record) => record is none) < records.size
  })
}

pub fn with_records(sketch: Sketch, place: Place, count: i128) -> Text {
  what = if count == highest(sketch, place) { "maximum" } else { "nearest found to a limit" }
  "{place.name()} = {count} ({what}, with records)"
}

pub const spare_byte = "a byte follows the last field (allowed)"

pub fn shared(name: Str) -> Text { "{name} shares bytes with another part (allowed)" }

pub fn padding(place: Place, size: Int) -> Text {
  "{size} {if size == 1 { "byte" } else { "bytes" }} of {place.name()}"
}
