// The rules, boundaries and faults of a sketch, as README.md and NOTES.md give them. Anything that
// the program left out of its own lists would be neither tested nor called uncovered.
import ./model { Fault }
import ./sketches { At, Integer, Field, Sketch }
import ./wording { Place }

pub data Checklist { rules: List<Text> = [], boundaries: List<Text> = [], faults: List<Fault> = [] }

pub fn of(sketch: Sketch) -> Checklist {
  var list = Checklist {}
  for r, fields in sketch.records {
    for f, field in fields {
      place = Place { r, f }
      list.add_content(sketch, place, field)
      list.add_cuts(sketch, place, field)
      if field.at is some(at) { list.add_placement(sketch, place.name(), at) }
    }
  }

  list.add_rule("complete", ["the file is empty"])
  if not sketch.allows_trailing {
    list.add_rule("no_trailing", ["a byte follows the last field"])
  }

  if list.boundaries.is_empty() { list.boundaries.push("an ordinary file") }
  if sketch.allows_trailing { list.boundaries.push(wording.spare_byte) }
  list
}

fn Checklist.add_rule(edit self, rule: Str, faults: [Text]) {
  @rules.push_unique(rule)
  for words in faults { @faults.push_unique(Fault { rule, words }) }
}

fn Checklist.add_content(edit self, sketch: Sketch, place: Place, field: Field) {
  name = place.name()
  match field.kind {
    :integer(Integer { checksum: some(_), .. }) => @add_rule("{name}.checksum", [
      "the lowest bit of {name} is wrong",
      "the highest bit of {name} is wrong",
      "{name} is left as 0",
    ])
    :integer(integer) => @add_integer(sketch, place, integer)
    :magic(magic) =>
      @add_rule("{name}.magic", [0, magic.size - 1].map(i => "byte {i} of {name} is wrong"))
    :align(align) => {
      for size in [0, align - 1] { @boundaries.push_unique(wording.padding(place, size)) }
      @add_rule("{name}.padding", ["{name} isn't all zeros"])
    }
    :bytes | :record(_) | :choice(_, _) => {}
  }
}

fn Checklist.add_integer(edit self, sketch: Sketch, place: Place, integer: Integer) {
  (least, most) = integer.limits()
  var forbidden = List<Text>()
  for (low, high) in wording.ranges(sketch, place) {
    for value in [low, high] { @boundaries.push_unique(wording.value(sketch, place, value)) }
    for value in [low - 1, high + 1] {
      if least <= value <= most and not wording.allows(sketch, place, value) {
        forbidden.push(wording.value(sketch, place, value))
      }
    }
  }

  highest = wording.highest(sketch, place)
  if highest > 0 and not wording.optional_choices(sketch, place).is_empty() {
    @boundaries.push(wording.with_records(sketch, place, highest))
  }

  if not integer.ranges.is_empty() or wording.alternatives(sketch, place) is not none {
    @add_rule(wording.value_rule(sketch, place), forbidden)
  }

  if integer.size_of is not none {
    name = place.name()
    @add_rule("{name}.size", ["{name} is 1 too small", "{name} is 1 too large"])
  }
}

fn Checklist.add_cuts(edit self, sketch: Sketch, place: Place, field: Field) {
  name = place.name()
  is_one_byte =
    field.repeat is :once and field.kind is :integer(Integer { width: 1, .. }) | :magic([_])
  is_cut_by_empty_file = is_one_byte and place == first_field(sketch, sketch.records.size - 1)
  if field.kind is not :record(_) | :choice(_, _) and not is_cut_by_empty_file {
    @add_rule("complete", ["the file ends before {name} is complete"])
  }

  if field.repeat is :by_field(f) and wording.highest(sketch, Place { ..place, f }) > 1 {
    @add_rule("complete", ["{name} has its highest count, but the file ends before its first item"])
  }
}

fn first_field(sketch: Sketch, r: Int) -> Place {
  Field { kind: :record(inner), repeat: :once, .. } = sketch.records[r][0]
    else return Place { r, f: 0 }
  first_field(sketch, inner)
}

fn Checklist.add_placement(edit self, sketch: Sketch, name: Str, at: At) {
  @boundaries.push("a gap before {name}")
  past_end = "{name} starts past the end of the file"
  @add_rule("{name}.in_bounds", [past_end, "{past_end}, at the highest offset"])
  if at.align > 1 {
    @add_rule("{name}.aligned", [1, at.align / 2].map(by => "{name} is misaligned by {by}"))
  }

  if sketch.allows_overlap {
    @boundaries.push(wording.shared(name))
  } else {
    @add_rule("{name}.separate", ["{name} overlaps another part of the file"])
  }
}
